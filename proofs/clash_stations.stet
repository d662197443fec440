// Why what's remembered stays true.

part of clash_stations

pub proof fn stays_current(
  job: Job,
  before: ClashStations,
  now: ClashStations,
  moved: [Size],
  homes: [Size],
  station_of: [Size],
) {
  require before.is_current(job, homes), now.has_forgotten(before, job, moved)
  require station_of.size == homes.size
  require every step, station in station_of { station == homes[step] or moved.has(step) }
  claim now.is_current(job, station_of)
}
