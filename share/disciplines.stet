// The kinds of engineer. At a startup, one person is often both.
pub table Discipline | title: Str {
  hardware           | "Hardware engineer"
  firmware           | "Firmware engineer"
}
