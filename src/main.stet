// [TOKENS=name:token,…] shelves --listen HOST:PORT [--data DIR]
//
// Collects a library's shelf scans, loans and returns. README.md describes the protocol.

import cli
import net
import settings
import system
import tasks
import server/config
import server/listener
import server/saved_state
import ./state { database }
import ./talk

// The claims on commands and on sweeps cover every change, since there's no other way to make one.
claim never uses saved_state.Database.change except [talk.save_command, talk.save_sweep]
claim never uses saved_state.Database.write

data Options is cli.Cli {
  listen: net.Address,  // where the scanner and the desk connect
  data: cli.File?,      // the folder that holds the catalog and the scans (data by default)
}

// Anyone who can connect could rewrite the catalog, so only this machine may do so without a token.
fn read_tokens(address: net.Address) -> config.Tokens? {
  if settings.has("TOKENS") { return config.tokens_from_env("TOKENS") }
  if not net.is_loopback("{address.host}") {
    fail config.exit_error(2, "set TOKENS to listen on an address that other machines can reach")
  }

  none
}

fn serve(address: net.Address, tokens: config.Tokens?) {
  has_listened = listener.serve(
    address.host,
    address.port,
    talk.options,
    port => Console.line("listening on {address.line_with_port(port)}"),
    connection => talk.handle_connection(edit connection, tokens),
    talk.send_goodbye,
  )
  if not has_listened { tasks.quit(1) }
}

// The exit code is 2 for a bad option, 3 if the data is in use, 4 if it's damaged, and 1 for any
// other failure.
fn main() {
  system.private_file_modes()  // so that this machine's other users can't read what it saves
  options = cli.read<Options>("shelves")
  tokens = read_tokens(options.listen)
  folder: Path = options.data?.path() else "data"
  with saved_state.Store = database.open_in(folder, saved_state.Options {}) {
    database.upkeep().run(() => serve(options.listen, tokens))
  }
}
