// The server number that a folder belongs to.
part of storage

// Whether the store has shown that the folder is this server's.
pub spec fn belongs_to(server: Server) -> Bool {
  any saved_state.Database<State>.state returned saved { saved.owner == server }
}

// The server that the folder was set up for, if it has been.
pub fn saved_owner() -> Server? {
  claim any saved_state.Database<State>.state returned saved { result == saved.owner }

  database.state().owner
}

// Gives the folder to `server`, unless it has an owner already. Returns that earlier owner.
pub fn save_first_owner(server: Server) -> Server? {
  claim if succeeds {
    any saved_state.Database<State>.change<Server?> returned saved { saved == result }
  }

  database.change(rules.no_caller(), (state, _) => {
    claim result == (old state).owner and state.owner == (result else server)
    claim state.ceiling == (old state).ceiling and identical(state.entries, (old state).entries)

    earlier = state.owner
    state.owner = earlier else server
    earlier
  })
}
