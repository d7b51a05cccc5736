// The first screen.
import icons { Icon }
import ../../src/account
import ./layout { Shell }

view PoolsScreen() at "/" in Shell {
  live is_technician = await Server.account.is_technician()

  <header>
    <h1>"Pools"</h1>
    if @is_technician {
      <a class="button primary" href="/pools/new"><Icon name={icons.plus}/>"Open a pool"</a>
    }
  </header>
}
