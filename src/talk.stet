// Handles one connection. A change gets its reply only once it's safely on disk, and a query sees
// only what's on disk.
import cores
import error
import net
import server/auth_throttle
import server/config
import server/listener
import server/rules
import server/saved_state
import ./names { BookId, PlaceName, ShelfName }
import ./protocol { Command }
import ./rejection { Rejection }
import ./reports
import ./shelves { Progress }
import ./state { database, State }
import ./sweeps { Sweep }

const max_line_size = 1_024

pub const options: listener.Options = listener.Options {
  idle_timeout: 10m,
  memory_per_connection: 128 << 10,
  shutdown_timeout: 4s,
}

type Session = taking_requests | sweeping(Sweep)

type Outcome =
  | done
  | unplaced        // The book was returned, but couldn't be set aside.
  | returned(Size)  // That many books were checked in.

pub fn handle_connection(edit connection: listener.Connection, tokens: config.Tokens?) {
  if tokens is some(known) and not sign_in(edit connection, known) { return }

  var session = Session.taking_requests
  loop {
    connection.mark_idle()  // A shutdown doesn't wait for a connection that is between lines.
    line = connection.read_line(max_line_size)
    reply = respond(edit session, line) catch e {
      match e {
        // The client may be speaking another protocol, so its later lines mustn't run as commands.
        Rejection(:unknown) => return connection.send("ERR unknown\n")
        // Carrying on after a lost read would make a book seem missing.
        Rejection(reason) if session is :sweeping(_) =>
          return connection.send("ERR {reason.name}\n")
        Rejection(reason) => "ERR {reason.name}"
        error.Error(failure) => {
          Log.line("can't save a change: {failure}")
          return connection.send("ERR down\n")
        }
      }
    }

    if reply is some(text) { connection.send("{text}\n") }
  }
}

// Reads the first line, which has to give a token, and replies to it.
fn sign_in(edit connection: listener.Connection, tokens: config.Tokens) -> Bool {
  connection.mark_idle()
  line = connection.read_line(max_line_size)
  outcome = match protocol.parse_token(line) {
    some(token) => auth_throttle.verify_token_text(connection.socket, token, tokens)
    none => :invalid
  }

  connection.send(match outcome {
    :valid(_) => "OK\n"
    :invalid => "ERR token\n"
    :try_later => "ERR busy\n"
  })

  outcome is :valid(_)
}

pub fn send_goodbye(socket: net.Conn, reason: listener.EndReason) {
  match reason {
    :full => _ = Net.write(socket, "ERR busy\n")
    :too_long => _ = Net.write(socket, "ERR long\n")
    :draining | :idle | :stopped(_) | :closed | :aborted => {}
  }
}

// Returns none for a read in a sweep, which gets no reply.
fn respond(edit session: Session, line: [u8]) -> Text? {
  // A command or the end of a sweep only gets its OK once the store has taken it.
  claim if succeeds {
    after protocol.parse(_) returned :command(command) { save_command(command) returned _ }
  }

  claim if succeeds and old session is :sweeping(sweep) and result is not none {
    save_sweep(sweep) returned _
  }

  if edit session is :sweeping(sweep) {
    if protocol.parse_read(line) is some(mark) {
      sweep.add_read(database.state().read_of(mark))
      return none
    }

    finished = copy sweep
    session = :taking_requests
    return "OK {save_sweep(finished).name}"
  }

  match protocol.parse(line) {
    :sweep(name) => {
      session = :sweeping(database.state().begin_sweep(name))
      "OK"
    }
    :query(query) => {
      // A long report is paused now and then, so that it doesn't hold up the desk.
      state = database.state()
      cores.compute(() => listing(reports.run(state, query))) else "ERR busy"
    }
    :command(command) => match save_command(command) {
      :done => "OK"
      :unplaced => "OK unplaced"
      :returned(count) => "OK returned {count}"
    }
  }
}

fn save_sweep(sweep: Sweep) -> Progress {
  claim if succeeds { saved_state.Database.change returned _ }
  claim if succeeds { State.finish_sweep(_, sweep) returned _ }

  database.change(rules.no_caller(), (state, _) => state.finish_sweep(sweep))
}

fn save_command(command: Command) -> Outcome {
  claim if succeeds { saved_state.Database.change returned _ }
  claim if succeeds { apply(_, command) returned _ }

  database.change(rules.no_caller(), (state, _) => apply(edit state, command))
}

fn listing(lines: [Text]) -> Text {
  var reply = "OK {lines.size}"
  for line in lines { reply.add("\n{line}") }

  reply
}

spec fn is_return_of(state: State, command: Command, id: BookId) -> Bool {
  if command is :check_in(name) { return state.awaits_check_in(name, id) }
  command is :take_back(returned) | :take_back_to(returned, _) and returned == id
}

spec fn place_after(command: Command, outcome: Outcome, id: BookId, was: PlaceName?) -> PlaceName? {
  match command {
    :set_aside(book, place) if book == id => place
    :take_back_to(book, place) if book == id => if outcome is :done { place } else { none }
    :lend(book) | :take_back(book) | :withdraw(book) if book == id => none
    :remove(name) if was == name => none
    else => was
  }
}

inline fn apply(edit state: State, command: Command) -> Outcome {
  // Only a loan starts one, and only a return, a check-in or a withdrawal ends one.
  claim if succeeds {
    every id: BookId {
      state.is_lent(id)
        == if command == :lend(id) {
          true
        } else {
          (old state).is_lent(id)
            and not is_return_of(old state, command, id)
            and command != :withdraw(id)
        }
    }
  }

  // A book is where the desk last said that it was, until that place is removed.
  claim if succeeds and (old state).is_valid() {
    every id: BookId {
      state.place_of(id) == place_after(command, result, id, (old state).place_of(id))
    }
  }

  // Setting up a place, or removing one, costs no shelf its scan.
  claim if command is :put_place(name) | :remove(name) and (old state).shelves.row(name) is none {
    identical(state.shelves, old state.shelves)
  }

  // Nor does a check-in, which also leaves every book where it was.
  claim if succeeds and command is :check_in(_) {
    identical(state.shelves, old state.shelves) and every id: BookId {
      state.books.row(id)?.sighting?.shelf == (old state).books.row(id)?.sighting?.shelf
        and state.books.row(id)?.placement == (old state).books.row(id)?.placement
    }
  }

  // No command makes any part of a shelf count as swept.
  claim if succeeds {
    every name: ShelfName {
      if state.shelves.row(name) is some(shelf) and not shelf.stretches.is_empty() {
        (old state).shelves.row(name) is some(was) and was.stretches == shelf.stretches
      }
    }
  }

  // Nor does any make a sweep that's out of date count again.
  claim if succeeds {
    every name: ShelfName {
      if state.shelves.row(name) is some(shelf) {
        shelf.reset_at > old state.clock
          or ((old state).shelves.row(name) is some(was) and was.reset_at == shelf.reset_at)
      }
    }
  }

  // No command moves a book's time back, or into the future.
  claim if succeeds {
    every id: BookId {
      if (old state).books.row(id) is some(was) and state.books.row(id) is some(book) {
        min(was.accounted_at, old state.clock)
            <= book.accounted_at
            <= max(was.accounted_at, state.clock)
          and min(was.scan_cutoff, old state.clock)
            <= book.scan_cutoff
            <= max(was.scan_cutoff, state.clock)
      }
    }
  }

  // A book whose loan or call number changes has just been handled, or checked in where it was.
  claim if succeeds {
    every id: BookId {
      if state.books.row(id) is some(book) {
        ((old state).books.row(id) is some(known)
            and known.is_on_loan == book.is_on_loan
            and known.call_number.key == book.call_number.key)
          or (book.sighting is none and book.accounted_at > old state.clock)
          or ((old state).books.row(id) is some(was)
            and book.is_checked_in_from(was)
            and book.scan_cutoff > old state.clock)
      }
    }
  }

  // A loan, a return or a PUT is dated now, even if it repeats the last.
  claim if succeeds
      and command is :lend(id) | :take_back(id) | :take_back_to(id, _) | :set_aside(id, _) {
    state.has_just_handled(id) and state.clock > old state.clock
  }

  // A loan or a return is accepted for any book in the catalog, and no scan so far counts against
  // it.
  claim if (old state).is_valid() and command is :lend(id) | :take_back(id) | :take_back_to(id, _) {
    succeeds == ((old state).books.row(id) is not none) and every name: ShelfName {
      if succeeds and state.shelves.row(name) is some(shelf) and state.books.row(id) is some(book) {
        not shelf.is_all_covered(book.accounted_at)
      }
    }
  }

  claim if succeeds and (old state).is_valid() { state.is_valid() }

  match command {
    :put_book(id, call_number, title) => state.put_book(id, call_number, title)
    :withdraw(id) => state.withdraw(id)
    :lend(id) => state.set_on_loan(id, true)
    :take_back(id) => state.set_on_loan(id, false)
    :take_back_to(id, place) => if not state.take_back_to(id, place) { return :unplaced }
    :check_in(name) => return :returned(state.check_in(name))
    :set_aside(id, place) => state.set_aside(id, place)
    :put_shelf(name, range) => state.put_shelf(name, range)
    :put_place(name) => state.put_place(name)
    :remove(name) => if state.places.has(name) {
      state.remove_place(name)
    } else {
      state.remove_shelf(name)
    }
  }

  :done
}
