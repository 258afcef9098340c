// One press of a ballot's button. A page picks its `screen` at random and numbers its presses from
// 1, so a vote that's changed and changed back never has the same press as before.
pub data Press { screen: Int, number: Int }

pub fn Press.comes_after(self, other: Press) -> Bool {
  @screen == other.screen and @number > other.number
}
