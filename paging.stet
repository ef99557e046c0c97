// Decides whether a paging prompt gets a key, from what has come since the last one.
//
// A console that's waiting for its key may draw the same paging prompt again, as it does after a
// notice. Such a redraw gets no key. The splitter says what it sees, and `take_pager` decides.

import ./switch_console { StopKey }

// What has become of the latest paging prompt. Until it's passed, the console may still be waiting.
type Pager = shown | erased | passed

// What came last, apart from notices. A stop key is still the last after more paging prompts.
type Landmark = text | pager | stop_key

type Count = zero | one | several

pub type Paging {
  pager: Pager = :passed,
  landmark: Landmark = :text,
  // The notices since the latest paging prompt, quoted or not.
  notices: Count = :zero,
}

pub fn Paging.new() -> Paging { Paging {} }

// Returns the key for a paging prompt that has just come, or none if it's taken for a redraw.
// There's a `stop_key` if the reply has been stopped.
pub fn Paging.take_pager(edit self, stop_key: StopKey?, closes_notices: Bool) -> u8? {
  // A spare stop key would start the next command, so a page that could be a redraw gets none.
  is_redraw = @is_waiting() or (stop_key is not none and closes_notices and @could_be_redraw())
  @pager = :shown
  @notices = :zero
  if @landmark is :text { @landmark = :pager }
  if is_redraw { return none }
  if stop_key is not none { @landmark = :stop_key }
  stop_key else ' '
}

// Nothing shows yet that the console has read the latest paging prompt's key.
pub fn Paging.is_waiting(self) -> Bool { @pager is not :passed }

// Just one notice has come since the latest paging prompt, or only notices since a stop key.
pub fn Paging.could_be_redraw(self) -> Bool {
  @landmark is :stop_key or (@landmark is :pager and @notices is :one)
}

// A command has been sent, so the paging prompts so far belong to an earlier reply.
pub fn Paging.see_command(edit self) { @landmark = :text }

// Text that's no notice has come, or a question has been answered.
pub fn Paging.see_text(edit self) {
  @pager = :passed
  @landmark = :text
}

// The console has gone on, but with no such text: it's at its prompt, or has printed a line that's
// hidden or a quoted notice.
pub fn Paging.see_progress(edit self) { @pager = :passed }

// A blank line that isn't in the reply doesn't show that the console ignored a stop key.
pub fn Paging.see_dropped_blank(edit self) {
  @pager = :passed
  if @landmark is :pager { @landmark = :text }
}

// This is for a notice's first line, since its further lines count as part of it.
pub fn Paging.see_notice(edit self) {
  // A console that erased its paging prompt just for a notice would have redrawn it by now, so this
  // is a page of its log.
  if @pager is :erased and @notices is not :zero { @pager = :passed }
  @notices = if @notices is :zero { :one } else { :several }
}

// A line has come on which a paging prompt was erased.
pub fn Paging.see_erased_line(edit self) {
  if @pager is :shown { @pager = :erased }
}

// Returns true if this erasure shows that the console has gone on. One that leaves its notices open
// redraws nothing, so it erases a paging prompt only when it has read the key.
pub fn Paging.see_erasure(edit self, closes_notices: Bool) -> Bool {
  if closes_notices or not @is_waiting() { return false }
  @pager = :passed
  true
}

// The rest is for claims.

pub spec fn Paging.follows_stop_key(self) -> Bool { @landmark is :stop_key }
