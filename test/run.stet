// Maps some of the sample invoice with the built program, and then starts it again.
import io
import ./driver { down }

const invoice: [u8] = embed "../sample/invoice.csv"
const groups: [u8] = embed "../sample/groups.csv"

fn main() {
  io.save("invoice.csv", invoice)
  io.save("groups.csv", groups)
  driver.play([
    ("uk fix\r", "1 of 7 mapped"),
    ("\ruk mob\r", "2 of 7 mapped"),
    ("\ro2\r", "Refused. Prefixes 447802 and 447 overlap from 2027-01-15 until 2027-02-01"),
    ("{down}\r", "3 of 7 mapped"),
  ])

  if not io.read_text("table.json").contains(`"UK Mob O2": "United Kingdom O2 Feb on"`) {
    panic("it wasn't saved")
  }

  driver.play([("", "3 of 7 mapped"), ("", `to map "FR Fix"`)])
}
