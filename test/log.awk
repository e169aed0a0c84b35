# Writes a log for the scripts in this folder, which each add their own awk program.
BEGIN { print "time,cell,number,event,peer_cell,peer_number" }

# Prints a line that's `ms` into January 2027. `rest` is its other columns.
function put(ms, rest) {
  printf "2027-01-%02dT%02d:%02d:%02d.%03dZ,%s\n",
    1 + ms / 86400000, ms / 3600000 % 24, ms / 60000 % 60, ms / 1000 % 60, ms % 1000, rest
}
