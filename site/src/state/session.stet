// The study that's on the page.
import ../rules/study { Study }
import ./examples { Example }
import ./setup { Setup }

var current = Example.sign_ups.setup()
pub var study: Study = @current.study() catch _ { panic("the first example was refused") }

pub live dataset = @current.dataset
pub live story = @current.story

pub fn open(next: Setup) {
  @study = next.study() catch _ { return }
  @current = next
}
