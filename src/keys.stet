// What each key means on each screen. The sign's list takes PgUp and PgDn by itself, and term_ui
// takes Ctrl-C.
import extra/tui { Event, Key }
import ./alt
import ./app { Command }

pub type Screen = editor | suggestion | quit_question

// A command in `apply` goes straight to the app. The two for `y` depend on when she typed it.
pub type Action =
  | apply(Command)
  | take_tip_if_read
  | approve_if_read
  | save
  | quit
  | save_and_quit
  | discard_and_quit
  | stay

pub fn action_for(screen: Screen, event: Event) -> Action? {
  key = try key_in(event)
  match screen {
    :editor => in_editor(key)
    :suggestion => in_suggestion(key)
    :quit_question => in_quit_question(key)
  }
}

// The grid shows capitals, so those work too.
fn key_in(event: Event) -> Key? {
  if alt.is_escape(event) { return :escape }
  :key(key, :plain) = event else return none
  if key is :char(typed) { :char(typed.lower_ascii()) } else { key }
}

table in_editor(key: Key) -> Action? {
  :left                    => :apply(:move(:half_hours(-1)))
  :right                   => :apply(:move(:half_hours(1)))
  :up                      => :apply(:move(:days(-1)))
  :down                    => :apply(:move(:days(1)))
  :home                    => :apply(:move(:start_of_day))
  :end                     => :apply(:move(:end_of_day))
  :char('+') or :char('=') => :apply(:move(:minutes(1)))
  :char('-')               => :apply(:move(:minutes(-1)))
  :char(' ')               => :apply(:toggle_block)
  :escape                  => :apply(:cancel)
  :char('t')               => :apply(:next_limit)
  :char('n')               => :apply(:paint(:no_parking))
  :char('l')               => :apply(:paint(:loading))
  :char('p')               => :apply(:paint(:paid))
  :char('w')               => :apply(:paint(:time_limited))
  :char('r')               => :apply(:paint(:permit))
  :char('f')               => :apply(:paint(:free))
  :char('e')               => :apply(:toggle_exemption)
  :char('u')               => :apply(:undo)
  :char('v')               => :apply(:review)
  :char('y')               => :take_tip_if_read
  :char('s')               => :save
  :char('q')               => :quit
  else                     => none
}

// It has no s or q, since the sign on this screen isn't the one that would be saved.
table in_suggestion(key: Key) -> Action? {
  :char('y') => :approve_if_read
  :char('v') => :apply(:review)
  :escape    => :apply(:cancel)
  else       => none
}

table in_quit_question(key: Key) -> Action? {
  :char('s') => :save_and_quit
  :char('d') => :discard_and_quit
  :escape    => :stay
  else       => none
}
