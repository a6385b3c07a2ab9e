// The customers and operators, whom the operator lists in a file.
import cli
import net
import server/auth_throttle
import server/config
import ./budget { Weight }
import ./lines
import ./plans

const customer_role = 0
const operator_role = 1

pub type Accounts { pub readonly customers: Map<Text, Weight>, tokens: config.Tokens }

pub type Caller = customer(Text) | operator

pub locked port InForce = Latest { get, set }

pub type Latest { accounts: Frozen<Accounts> }

pub fn in_force(take accounts: Accounts) -> Latest { Latest { accounts: Frozen.of(accounts) } }

fn Latest.get(self) -> Frozen<Accounts> { @accounts }

fn Latest.set(edit self, take accounts: Frozen<Accounts>) { @accounts = accounts }

// Where the accounts are read from, and the budget that their plans have to fit.
pub data Source { accounts: cli.File, plans: cli.File?, budget: Size }

// Each line of the accounts file is `NAME ROLE TOKEN`.
pub fn load(source: Source) -> Accounts {
  tokens = config.tokens_from_file(source.accounts.path())
  customers = Set.of(tokens.names_with(customer_role))
  operators = Set.of(tokens.names_with(operator_role))
  for name in tokens.names() {
    if not lines.is_name(name) {
      fail config.exit_error(2, "{name} can't be an account's name")
    }

    if customers.has(name) == operators.has(name) {
      fail config.exit_error(2, "{name} needs one role: 0 for a customer, or 1 for an operator")
    }
  }

  if customers.is_empty() {
    fail config.exit_error(2, "the accounts file has no customer")
  }

  weights = plans.load(source.plans, customers)
  total_weight = weights.values().sum(weight => Int(weight))
  if source.budget < total_weight {
    fail config.exit_error(
      2,
      "--budget has to be at least the customers' total weight, {total_weight}",
    )
  }

  Accounts { customers: weights, tokens }
}

pub fn Accounts.has_operator(self) -> Bool { not @tokens.names_with(operator_role).is_empty() }

// Returns the name of the account that has this token, and what it signs in as.
pub fn Accounts.sign_in(self, socket: net.Conn, token: Str) -> (Text, Caller)? {
  :valid(name) = auth_throttle.verify_token_text(socket, token, @tokens) else return none
  caller: Caller = if @customers.has(name) { :customer(name) } else { :operator }
  (name, caller)
}
