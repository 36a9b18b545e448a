// Who took part in a plan, and who was left out.
import locale
import ../../src/attendance { Attendance }

pub view AttendanceLines(attendance: Attendance) {
  <div>
    <p class="attendance">"Taking part: {locale.list(attendance.taking_part)}"</p>
    if not attendance.left_out.is_empty() {
      <p class="attendance left-out">"Left out: {locale.list(attendance.left_out)}"</p>
    }
  </div>
}
