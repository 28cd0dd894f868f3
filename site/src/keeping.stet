// Keeps the story in the browser. A `storage.slot` can only be overwritten, so it couldn't be wiped
// while the browser's storage is full.
import json
import ./rules/progress { Progress, should_save, start_of }

const key = "story"

// What this tab last knew to be safe. What's kept is at least as far, unless it has been wiped.
pub var last_safe = load()

pub var has_failed = false

// Any tab may have changed it, so it's read afresh each time.
pub fn load() -> Progress { progress.read(Storage.get(:local, key)) }

pub fn save(now: Progress, is_meeting: Bool = false) {
  // It writes just this story, and only if that's at least as far as the one that it has just read.
  claim before Storage.set(_, _, text) {
    text == json.encode(now) and last load() returned kept and not now.is_behind(kept)
  }

  if should_save(now, is_meeting, @last_safe, load()) {
    @has_failed = not Storage.set(:local, key, json.encode(now))
    if @has_failed { return }
  }

  @last_safe = now
}

pub fn wipe() {
  if not Storage.set(:local, key, none) { @has_failed = true }
  @last_safe = start_of(:first)
}
