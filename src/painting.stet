// Keeps track of whether the terminal is still taking a frame, which term_ui doesn't tell a view.
import colors { ColorSupport }
import screen_io { ScreenIo }

pub shared port Painting = Progress { set_under_way, is_under_way }

pub data Progress { is_sending: Bool = false }

fn Progress.set_under_way(edit self, is_sending: Bool) { @is_sending = is_sending }

pub fn Progress.is_under_way(self) -> Bool { @is_sending }

// Passes every call on to the ScreenIo around it, and tells `Painting` about each frame.
pub data WatchedScreen {}

pub WatchedScreen is ScreenIo {
  fn draw(self, text: Str) -> ScreenIo.draw {
    Painting.set_under_way(true)
    outcome = ScreenIo.draw(text)
    Painting.set_under_way(false)
    outcome
  }

  fn size(self) -> (Int, Int) { ScreenIo.size() }
  fn palette(self) -> ColorSupport { ScreenIo.palette() }
  fn is_full_screen(self) -> Bool { ScreenIo.is_full_screen() }
  fn hold(self) { ScreenIo.hold() }
  fn release(self) { ScreenIo.release() }
  fn write(self, text: Str) { ScreenIo.write(text) }
  fn read(self, max_bytes: Size) -> ScreenIo.read { ScreenIo.read(max_bytes) }
  fn wait_for_resize(self) -> ScreenIo.wait_for_resize { ScreenIo.wait_for_resize() }
  fn suspend(self) -> ScreenIo.suspend { ScreenIo.suspend() }
}
