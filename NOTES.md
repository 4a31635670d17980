# Notes

## Open questions about the spec
- **How does a stopped host hear that it should prepare?** The spec names no provider's API, so the service calls nobody. Each host has an agent, which runs outside the rented machine, reports at least once a minute even while the machine is off, and gets its order in the reply.
- **When does a billing hour begin?** When the machine is started, and every 60 minutes after that until it's stopped. A provider that bills by the clock's hours would need another rule.
- **Who asks for a new session?** The remote desktop gateway, which knows only a person's login. So a shift lists its people, and someone who is on no shift gets no new session.
- **Should a place be kept for someone who hasn't come?** It is, until their shift ends or a manager takes them off it. That costs more than giving up on them, but nobody comes back from lunch to a stopped host.

## Rules that must always hold
1. A host is never told to stop while it has an open session, or while someone is on their way to it.
2. A new session goes only to a ready host that has the team's software and a free place.
3. Every started billing hour is counted exactly once in the cost report.
4. Nobody on a shift is turned away while a host that suits them has a free place.
5. A host that nobody needs stays on for the hour that's been paid for, and stops before the next.
6. Only a manager changes the schedule or sees the costs, and a host reports only for itself.
