// Which of the page's screens is showing.
import ./sound

pub table Screen | title: Str {
  practice       | "Practice"
  free_key       | "Free key"
  logbook        | "Logbook"
}

pub var current = Screen.practice

pub fn show(screen: Screen) {
  if screen == @current { return }
  sound.hush()
  @current = screen
}
