// The customers and operators, whom the operator lists in a file.
import cli
import io
import net
import system
import tasks
import server/auth
import server/auth_throttle
import server/config
import ./budget { Weight }
import ./lines
import ./plans

const customer_role = 0
const operator_role = 1

const reloaded = tasks.Notify.new()

pub type Accounts { pub readonly customers: Map<Text, Weight>, tokens: config.Tokens }

pub type Caller = customer(Text) | operator

pub locked port InForce = Latest { get, set }

pub type Latest { accounts: Frozen<Accounts> }

pub fn in_force(take accounts: Accounts) -> Latest { Latest { accounts: Frozen.of(accounts) } }

fn Latest.get(self) -> Frozen<Accounts> { @accounts }

fn Latest.set(edit self, take accounts: Frozen<Accounts>) {
  @accounts = accounts
  reloaded.wake_all()
}

// Where the accounts are read from, and the budget that their plans have to fit.
pub data Source { accounts: cli.File, plans: cli.File?, budget: Size }

// Gives the library bytes that were already read, since the file may be replaced at any time.
type AlreadyRead { contents: List<u8> }

AlreadyRead is Fs {
  fn read(self, _at: system.At, max_bytes: Int) -> Fs.read {
    if @contents.size <= max_bytes { :ok(@contents) } else { :failed(:too_large) }
  }

  forward begin,
    write,
    list,
    list_with_stat,
    stat_path,
    prefetch,
    mkdir,
    mkdir_above,
    rename,
    remove
}

// Each line is `NAME ROLE TOKEN`. The library takes any number for a role, and can't list them.
fn read_tokens(file: Path) -> config.Tokens {
  contents = io.read(file) catch e {
    fail config.exit_error(2, "can't read the accounts file: {e}")
  }

  for index, line in contents.utf8_lossy().trim_prefix("\u{feff}").lines() {
    [name, role, ..] = line.words().list()[..] else continue
    number = role.to_int()
    if not name.starts_with("#") and number != customer_role and number != operator_role {
      fail config.exit_error(
        2,
        "line {index + 1} of the accounts file has a role that isn't 0 or 1",
      )
    }
  }

  with Fs = AlreadyRead { contents } { config.tokens_from_file(file) }
}

pub fn load(source: Source) -> Accounts {
  tokens = read_tokens(source.accounts.path())
  customers = Set.of(tokens.names_with(customer_role))
  operators = Set.of(tokens.names_with(operator_role))
  for name in tokens.names() {
    if not lines.is_name(name) {
      fail config.exit_error(2, "{name} can't be an account's name")
    }

    if customers.has(name) and operators.has(name) {
      fail config.exit_error(2, "{name} needs one role: 0 for a customer, or 1 for an operator")
    }
  }

  if customers.is_empty() {
    fail config.exit_error(2, "the accounts file has no customer")
  }

  weights = plans.load(source.plans, customers)
  total_weight = weights.values().sum(weight => Int(weight))
  if source.budget < total_weight {
    fail config.exit_error(
      2,
      "--budget has to be at least the customers' total weight, {total_weight}",
    )
  }

  Accounts { customers: weights, tokens }
}

pub fn Accounts.has_operator(self) -> Bool { not @tokens.names_with(operator_role).is_empty() }

fn Accounts.caller_for(self, account: Str) -> Caller {
  if @customers.has(account) { :customer(account) } else { :operator }
}

// A token that was accepted, the name of its account, and what it signed in as.
pub type Session { token: Text, pub readonly account: Text, pub readonly caller: Caller }

pub fn sign_in(socket: net.Conn, token: Str) -> Session? {
  known = InForce.get()
  :valid(account) = auth_throttle.verify_token_text(socket, token, known.tokens) else return none
  Session { token, account, caller: known.value.caller_for(account) }
}

// Whether its token still belongs to the same name and role. This isn't a guess, so it skips the
// throttle, where a removed token's connections would use up the tries of others at their address.
pub fn Session.is_valid(self) -> Bool {
  known = InForce.get()
  auth.verify_token_text(@token, known.tokens) is some(owner)
    and owner.id == @account
    and known.value.caller_for(@account) == @caller
}

// It also returns if it's canceled.
pub fn Session.wait_until_invalid(self) { _ = reloaded.wait_until(forever, () => not @is_valid()) }
