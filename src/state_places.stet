// The places, and the books that are set aside in them.
part of state

// Adds a place, unless it's there already.
pub fn State.put_place(edit self, name: PlaceName) {
  if @places.has(name) { return }
  if @shelves.has(name) { fail Rejection.taken }
  if @places.size() >= max_places { fail Rejection.full }

  now = @next_tick()
  @places.insert(name, Place { reset_at: now })
}

pub fn State.remove_place(edit self, name: PlaceName) {
  if not @places.has(name) { fail Rejection.no_place }
  @places.remove(name)
}
