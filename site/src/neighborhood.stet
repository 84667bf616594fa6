// The album's section for the neighbors, from which a house is opened.
import fields { Fields }
import extra/data_table
import ./households { Household }
import ./neighbors { challenge_at }
import ./play
import ./stars { Stars }
import ./streets { Address, BadAddress, Street }
import ./visits { next_house, played_houses, stars_on }

pub view Neighborhood(on.visit: Address) {
  <section class="neighborhood" aria-label="The neighbors">
    <h2>"The neighbors"</h2>
    <div class="streets">
      for street in Street.all { <StreetSign street={street} on.visit={on.visit(value)}/> }
    </div>
    <AddressForm on.visit={on.visit(value)}/>
    <PlayedHouses on.visit={on.visit(value)}/>
  </section>
}

view StreetSign(street: Street, on.visit: Address) {
  live stars = stars_on(play.saved.progress, street)
  live next = next_house(play.saved.progress, street)

  <div class="street" role="group" aria-label={street.label}>
    <div>
      <h3>{street.label}</h3>
      <small>
        "{street.years} years · " <b class="street-stars">{@stars.with_noun("star", "stars")}</b>
      </small>
    </div>
    if @next is some(next) {
      <button aria-label="Next house on {street.label}" on.click={on.visit(next)}>
        "Next house"
      </button>
    } else {
      <p class="all-won">"All won!"</p>
    }
  </div>
}

view AddressForm(on.visit: Address) {
  var street = play.chapter.address?.street else Street.easy
  var number = ""
  var mistake: BadAddress? = none

  fn knock() {
    address = Address.read(@street, @number) catch reason {
      @mistake = reason
      return
    }

    on.visit(address)
  }

  <form on.submit={knock()} on.input={@mistake = none}>
    <label>
      "Street"
      <select value={edit @street}>
        for choice in Street.all { <option value={choice.name}>{choice.label}</option> }
      </select>
    </label>
    <label>
      "House number"
      <input
        inputmode="numeric"
        autocomplete="off"
        aria-invalid={@mistake is not none}
        value={edit @number}
      />
    </label>
    <button>"Open"</button>
    if @mistake is some(mistake) { <p class="mistake" role="alert">{mistake.sentence()}</p> }
  </form>
}

data Row is Fields { address: Address, label: Text, stars: Int }

view PlayedHouses(on.visit: Address) {
  live rows = played_houses(play.saved.progress).map(address => {
    Row {
      address,
      label: address.label(),
      stars: play.saved.progress.stars_of(challenge_at(address)),
    }
  })

  live columns = [
    data_table.column("label", "House", sortable: false),
    data_table.column("family", "Family", has_data: false),
    data_table.column("stars", "Stars", searchable: false),
  ]

  live table = data_table.table(@rows, row => row.label, @columns)

  if @rows.is_empty() {
    <p class="muted">"The houses where you’ve made a move will be listed here."</p>
  } else {
    <div class="played">
      <data_table.Search table={@table} label="Search your houses"/>
      <data_table.Table table={@table} label="Your houses" cards={false}>
        view cell(row, field) {
          match field {
            "label" => <button
              class="link"
              aria-current={row.address == play.chapter.address}
              on.click={on.visit(row.address)}
            >
              {row.label}
            </button>
            "family" => "{Household.at(row.address).title()}"
            else => <Stars count={row.stars}/>
          }
        }
      </data_table.Table>
      <data_table.Footer table={@table}/>
    </div>
  }
}
