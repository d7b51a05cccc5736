// The first screen.
import ../../src/account
import ./layout { Layout }

view PoolsScreen() at "/" in Layout {
  live name = await Server.account.my_name()

  <h1>"Pools"</h1>
  <a href="/account">{@name}</a>
  <button on.click={Server.sign_out("/")}>"Sign out"</button>
}
