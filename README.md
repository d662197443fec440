# stations
Divides dependent steps among a line of stations, so that no station takes longer than the cycle time.
