// The controls that act for as long as they're held down, by a key or by a pointer.
import ./rules/bow { Slide }
import ./rules/instrument { Hands }

pub type Control = toward_heel | toward_tip | bow | tremble
pub type Holder = key(code: Text) | pointer(id: Int)

// Two holders may have the same control, which then stays down until both let go.
var holders = Map<Holder, Control>()

pub var is_bow_guided = false

pub live is_any_held = not @holders.is_empty()
pub live hands = Hands { slide: slide(), is_bowing: is_held(:bow), is_trembling: is_held(:tremble) }

pub fn is_held(control: Control) -> Bool { @holders.any((_, held) => held == control) }
pub fn is_holding(holder: Holder) -> Bool { @holders.has(holder) }

pub fn hold(holder: Holder, control: Control) { @holders[holder] = control }
pub fn release(holder: Holder) { _ = @holders.swap_remove(holder) }
pub fn release_all() { @holders = Map() }
pub fn toggle_guide() { @is_bow_guided = not @is_bow_guided }

fn slide() -> Slide {
  match (is_held(:toward_heel), is_held(:toward_tip)) {
    (true, false) => :toward_heel
    (false, true) => :toward_tip
    else => if @is_bow_guided { :after_spot } else { :still }
  }
}

// A key that's let go while another window has the focus is never reported.
task release_on_leaving {
  loop {
    await Window.wait_for(["blur", "visibilitychange"])
    release_all()
  }
}
