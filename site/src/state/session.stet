// The study that's on the page.
import ../rules/study { Study }
import ./examples { Example }

var setup = Example.sign_ups.setup()
pub var study: Study = @setup.study() catch _ { panic("the first example was refused") }

pub live dataset = @setup.dataset
pub live story = @setup.story
