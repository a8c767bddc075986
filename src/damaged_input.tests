// Damages the example's files, and passes them straight to the code that main calls.
import tasks
import ./input { Mistake }
import ./schedule
import ./report
import ./station_log

const example_csv: [u8] = embed "../example/schedule.csv"
const example_vex: [u8] = embed "../example/schedule.vex"
const ht_log: [u8] = embed "../example/ht.log"
const ho_log: [u8] = embed "../example/ho.log"

// Changes one byte, or cuts the file off there.
fn damaged(file: [u8], position: u16, new_byte: u8?) -> List<u8> {
  var bytes = copy file
  index = Int(position) % bytes.size
  if new_byte is some(byte) { bytes[index] = byte } else { bytes.truncate(index) }
  bytes
}

fn rebuild_all(schedule_file: [u8], log_file: [u8]) {
  plan = schedule.read(input.decode(schedule_file)) catch Mistake(_) { return }
  log = station_log.read(input.decode(log_file)) catch Mistake(_) { return }
  faults = Map.of_pairs([(log.station, log.faults)])
  report.write(plan, Map.of_pairs([(log.station, log.states)]), faults, false, _ => {})
}

test "damaged input doesn't crash or hang the program" (position: u16, new_byte: u8?) {
  tasks.isolated(limits: tasks.Limits { cpu: :total(1s), memory: 1 << 28 }, () => {
    rebuild_all(damaged(example_csv, position, new_byte), ht_log)
    rebuild_all(damaged(example_vex, position, new_byte), ht_log)
    rebuild_all(example_csv, damaged(ho_log, position, new_byte))
  })
}
