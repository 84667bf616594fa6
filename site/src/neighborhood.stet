// The album's section for the neighbors, from which a house is opened.
import ./play
import ./streets { Address, BadAddress, Street }

pub view Neighborhood(on.visit: Address) {
  <section class="neighborhood" aria-label="The neighbors">
    <h2>"The neighbors"</h2>
    <AddressForm on.visit={on.visit(value)}/>
  </section>
}

view AddressForm(on.visit: Address) {
  var street = play.chapter.address?.street else Street.easy
  var number = ""
  var mistake: BadAddress? = none

  fn knock() {
    address = Address.read(@street, @number) catch reason {
      @mistake = reason
      return
    }

    on.visit(address)
  }

  <form on.submit={knock()} on.input={@mistake = none}>
    <label>
      "Street"
      <select value={edit @street}>
        for choice in Street.all { <option value={choice.name}>{choice.label}</option> }
      </select>
    </label>
    <label>
      "House number"
      <input
        inputmode="numeric"
        autocomplete="off"
        aria-invalid={@mistake is not none}
        value={edit @number}
      />
    </label>
    <button>"Open"</button>
    if @mistake is some(mistake) { <p class="mistake" role="alert">{mistake.sentence()}</p> }
  </form>
}
