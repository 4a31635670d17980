// One rented host.
import server/store
import ./billing { Price }

pub type Places = Int where 1 <= it <= 100
pub type StartupMinutes = Int where 1 <= it <= 60

// What a manager says about a host.
pub data Settings {
  places: Places,
  hourly_price: Price,
  startup_minutes: StartupMinutes,
  is_retired: Bool = false,
}

pub type Host { pub settings: Settings }
pub Host is store.Row

pub fn Host.new(settings: Settings) -> Host { Host { settings } }
