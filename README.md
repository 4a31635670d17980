# Seasonal Desktop Host Planner

An HTTP service, written in Stet, that starts and drains rented remote desktop hosts around a tax office's shifts.
