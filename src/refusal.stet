// Why a request was refused. The client gets "ERR", the case's name and its explanation.
pub table Refusal   | explanation: Str {
  unknown_command   | "there's no such command"
  bad_arguments     | "the command has too many arguments or too few"
  bad_name          | "a name is 1 to 32 lower-case letters, digits, hyphens or underscores"
  too_long          | "the line is too long"
  not_allowed       | "that command is for another role"
  no_technician     | "there's no such technician"
  too_many_skills   | "a technician may have 32 skills"
  too_many_stations | "a line may have 200 stations"
  same_name         | "two stations have the same name"
  overfull          | "the bin doesn't hold that many"
  no_bin            | "the station has no bin on that side"
  bad_time          | "a time is written like 45s, 1.5s or 2m30s, and a hold's is from 1s to 168h"
  bad_pace          | "a pace is whole milliseconds, from 1ms to 24h"
  bad_count         | "a count is a whole number up to 1000000, as in in=12 or 12/40"
  no_line           | "no supervisor has described the line yet"
  no_station        | "there's no such station"
  no_skill          | "no technician has that skill, and CREW lists theirs"
  no_call           | "there's no such call, or it has closed"
  not_yours         | "you aren't on that call"
  too_many_calls    | "1000 calls are open, so only a safety call can be added"
  station_in_use    | "a station with an open call has to stay on the line"
  not_a_skill       | "safety isn't a skill, so use the SAFETY command"
  bad_message       | "a message is 1 to 1000 bytes"
  too_much_talk     | "the call is still open, but its conversation is full"
  not_suggested     | "you aren't being asked to break off for that call"
  already_called    | "the station already has an open call for that skill"
  safety_call       | "a safety call can't be passed or held"
  not_held          | "the call isn't held"
  not_saved         | "the relay could not save that, so nothing happened"
  unsure            | "the relay may or may not have saved that"
}
