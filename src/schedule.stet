// What managers enter about the work.
import ./terms { Software }

pub data Team { software: Software }
