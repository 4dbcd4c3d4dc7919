// The state of the picker, and what the analyst can do to it.
import ./invoice { Line }

pub data App { lines: List<Line>, selected_line: Size = 0 }
