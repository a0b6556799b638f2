// The first screen. Staff see the register, and holders their own graves.
import extra/data_table { Query }
import ../../src/account
import ../../src/graves
import ./layout { Shell }
import ./own_graves { OwnGraves }
import ./register_table { Register }

// The register's search and order are kept in the address, so Back returns to the same rows.
view HomeScreen(
  edit search: Text = "",
  edit filter: Text = "",
  edit sort: Text = "",
  edit page: Int = 1,
  edit page_size: Int = 25,
) at "/" in Shell {
  live is_staff = await Server.account.is_staff()
  live own_graves = await Server.graves.mine()
  live query = Query {
    search: @search,
    filter: @filter,
    sort: @sort,
    page: @page,
    page_size: @page_size,
  }

  <main class="flow">
    if @is_staff {
      <Register
        query={@query}
        on.query={(@search, @filter, @sort, @page, @page_size) = value.parts()}
      />
    }
    if not @is_staff or not @own_graves.is_empty() {
      <hgroup>
        <h1>"Your family's graves"</h1>
        <p>"As the holder, you decide for whom places are kept. Only you can release one."</p>
      </hgroup>
      <OwnGraves graves={@own_graves}/>
    }
  </main>
}
