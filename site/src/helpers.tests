// The helpers that the page tests share. It has no tests of its own.
import test_tabs { BrowserTab, css, open_tab, wait }
import ./cupboard { Cupboard }
import ./glass { TrueTime }
import ./speaker { Duet, Speaker, Status }

// Every glass from this cupboard comes true after 8.4 seconds, with 70,000 parts of water.
pub const true_hold = 8400ms

pub data KnownCupboard {}

pub KnownCupboard is Cupboard {
  fn pick(self) -> TrueTime { 8400 }
}

// A test's tabs share their switches, so an earlier one may have left Concert pitch on.
pub fn open_first_screen(is_concert: Bool = false) -> BrowserTab {
  tab = open_tab("/")
  tab.set_frame_rate(5)
  if tab.is_checked("Concert pitch") != is_concert { tab.click("Concert pitch") }
  tab
}

pub fn start_game(is_concert: Bool = false) -> BrowserTab {
  tab = open_first_screen(is_concert: is_concert)
  tab.click("Start tuning")
  tab
}

pub fn pour_for(tab: BrowserTab, time: Duration) {
  tab.key_down("space")
  wait(time)
  tab.key_up("space")
  wait(600ms)
}

pub type Hand = mouse | finger | space | enter

// A key goes down wherever the focus is, and not on `button`.
pub fn put_down(tab: BrowserTab, hand: Hand, button: Str) {
  match hand {
    :mouse => {
      tab.hover(button)
      tab.pointer_down()
    }
    :finger => tab.finger_down(button, 60.0, 20.0)
    :space | :enter => tab.key_down(hand.name)
  }
}

// A key repeats first, as one that has been held does.
pub fn lift(tab: BrowserTab, hand: Hand) {
  match hand {
    :mouse => tab.pointer_up()
    :finger => tab.finger_up()
    :space | :enter => {
      tab.key_repeat(hand.name)
      tab.key_up(hand.name)
    }
  }
}

// A fake speaker can't be reached from a tab that's unloading, so this one is hidden first.
pub fn reload(tab: BrowserTab) {
  tab.hide()
  tab.reload()
  tab.show()
}

// Goes to another address in the same tab, which is hidden first for the same reason.
pub fn visit(tab: BrowserTab, address: Str) {
  tab.hide()
  tab.visit(address)
  tab.show()
}

// Each pour is let go this many milliseconds late. The last one's result is left showing.
pub fn pour_set(tab: BrowserTab, lateness: [Int]) {
  tab.set_frame_rate(1)
  for turn, late in lateness {
    if turn > 0 { tab.click("Next glass") }
    pour_for(tab, true_hold + Duration.from_ms(late))
  }
}

pub fn play_through(lateness: [Int], is_concert: Bool = false) -> BrowserTab {
  tab = start_game(is_concert: is_concert)
  pour_set(tab, lateness)
  tab.click("Hear them play")

  // The last screen takes presses after this, and its tune hasn't begun yet.
  wait(550ms)
  tab
}

// Do is 6.989 cents flat, Fa 5.760 sharp, Mi 20.469 flat and Sol 3.136 sharp, each of its
// reference.
pub const uneven_pours = [1000, 0, -800, 0, 3000, 0, -400, 0]

pub const uneven_link = "/?set=a8400-72500_8400-70000_8400-68000_8400-70000"
  + "_8400-77500_8400-70000_8400-69000_8400-70000z"

pub const broken_link = "/?set=a84"

pub fn caption(tab: BrowserTab) -> List<Text> { tab.texts(css(".caption > *")) }

// A test reads what was sounded from the port's calls.
pub shared data QuietSpeaker { sound: Status = :running }

pub QuietSpeaker is Speaker {
  fn sing(self, _duet: Duet?) {}
  fn ring(self, _hertz: F64, _seconds: F64, _loudness: F64) {}
  fn set_muted(self, _is_muted: Bool) {}
  fn status(self) -> Status { @sound }
}

pub fn latest_duet() -> Duet {
  Speaker.sing.calls.last()?.args.duet else panic("nothing is singing")
}

// The frequencies of the reference, and then of the glass that's being tuned.
pub fn sung() -> (F64, F64) {
  duet = latest_duet()
  (duet.reference.hertz.round_to(2), duet.own.hertz.round_to(2))
}

// The frequencies that have rung, after the first `skipped`. A melody is louder than its harmony.
pub fn rung(skipped: Int = 0, melody_only: Bool = false) -> List<F64> {
  Speaker.ring.calls[skipped..]
    .filter(call => call.args.loudness == 1.0 or not melody_only)
    .map(call => call.args.hertz.round_to(2))
}
