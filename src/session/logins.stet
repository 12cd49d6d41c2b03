// Registers a name, and logs in.
part of session

// Waits until the registration is on disk, and then logs in.
pub fn Session.register(edit self, name: Name) -> Text {
  // The connection is only logged in once the store has saved the key that it's shown.
  claim (identical(self, old self) and is_refusal_to_register(result, name))
    or any saved_state.Database<State>.change<Registration>() returned :registered(login) {
      @is_fresh_from(login)
        and any State.register(_, saved_name, key) returned :registered(_) {
          saved_name == name and result == replies.registered(name, key)
        }
    }

  hold = allowance.hold_name(@source) else return replies.too_many_registrations
  key = random_key()
  outcome = database.change(rules.no_caller(), (state, _) => {
    claim state.has_same_rounds(old state)

    state.register(name, key)
  }) catch e {
    Log.line("can't save a registration: {e}")
    if e.had_no_effect() { return replies.registration_not_saved }

    hold.spend()
    return replies.registration_maybe_saved(name, key)
  }

  match outcome {
    :name_taken => replies.name_taken
    :table_full => replies.no_room_to_register
    :registered(login) => {
      hold.spend()
      @switch_to(login)
      replies.registered(name, key)
    }
  }
}

spec fn is_refusal_to_register(reply: Str, name: Name) -> Bool {
  reply == replies.too_many_registrations
    or reply == replies.name_taken
    or reply == replies.no_room_to_register
    or reply == replies.registration_not_saved
    or any random_key() returned key { reply == replies.registration_maybe_saved(name, key) }
}

pub fn Session.log_in(edit self, name: Name, key: Key) -> Text {
  claim (last Accounts.log_in(_, name, key) returned login and @is_fresh_from(login))
    or (Accounts.log_in(_, name, key) failed _ and identical(self, old self))

  login = database.state().accounts.log_in(name, key) catch reason {
    return replies.login_refusal(reason)
  }

  @switch_to(login)
  replies.logged_in(name)
}

spec fn Session.is_fresh_from(self, login: Login) -> Bool {
  @login == login and @pending is :nothing
}

fn Session.switch_to(edit self, login: Login) {
  @name = login.name
  @login = login
  @pending = :nothing
}
