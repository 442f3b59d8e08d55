#!/bin/sh
# Uploads and queries with the built program, $PROGRAM. It runs in an empty folder.
set -eu

# Prints a frame, given its reboot count, its seconds and its voltage.
frame() {
  printf '{"satellite":"cube","reboots":%s,"seconds":%s,"station":"oslo",' "$1" "$2"
  printf '"heard_at":"2027-01-07T08:00:00Z","points":{"volts":%s}}\n' "$3"
}

frame 4 10 7.9 > pass
"$PROGRAM" --store store upload pass > out
frame 3 90000 6.1 | "$PROGRAM" --store store upload >> out
"$PROGRAM" --store store latest >> out
diff - out <<END
confirmed 1 frame, 1 point updated
confirmed 1 frame, 0 points updated
SATELLITE  POINT  VALUE  REBOOTS  SECONDS  STATION  HEARD AT
cube       volts  7.9    4        10       oslo     2027-01-07T08:00:00.000Z
END
