// The example in README.md, step by step in one browser. Keep the two alike.
import test_tabs { BrowserTab, css, open_tab }
import server/scenarios
import ./main { play }
import ./helpers/screens { enter_size }
import ./helpers/users { join_by_form, sign_in_by_form }

with scenarios, test_tabs

fn switch_to(tab: BrowserTab, name: Str) {
  tab.click("Sign out")
  sign_in_by_form(tab, name, "a-password")
}

fn join_and_post(tab: BrowserTab, name: Str, goods: Str, weight: Str, volume: Str) {
  tab.click("Sign out")
  join_by_form(tab, name)
  tab.click("Post a load")
  tab.type("Goods", goods)
  tab.type("Route", "Shenzhen → Chicago by air, $4.00 per kg")
  tab.type("Weight (kg)", weight)
  tab.type("Volume (m³)", volume)
  tab.type("First day it can ship", "2027-01-09")
  tab.type("Last day it can ship", "2027-01-16")
  tab.click("Post and find partners")
}

test "a newcomer gets from an empty server to the final bill for the pans and pillows" {
  set_time_limit(2m)
  play(() => {
    tab = open_tab("/")
    sign_in_by_form(tab, "admin", "a-password")
    tab.click("Routes")
    tab.click("Add a route")
    tab.type("From", "Shenzhen")
    tab.type("To", "Chicago")
    tab.type("Days in transit", "5")
    tab.type("Rate ($ per kg)", "4")
    tab.type("Conversion (kg per m³)", "167")
    tab.click("Add route")

    join_and_post(tab, "Ann", "Pans", "500", "0.6")
    expect tab.texts(css(".alone")) == ["$2,000.00"]
    join_and_post(tab, "Bo", "Pillows", "80", "3")
    expect tab.is_visible("You pay $1,204.40, not $2,004.00")
    tab.click("Accept Pans")

    switch_to(tab, "Ann")
    tab.click("Pans")
    expect tab.is_visible("You pay $1,200.40, not $2,000.00")
    tab.click("Accept Pillows")

    switch_to(tab, "admin")
    expect tab.texts(css(".request .price")) == ["$2,404.80"]
    tab.click("Confirm Pans and Pillows")
    tab.click("Confirm shipment")
    tab.click("1001")
    enter_size(tab, "Measure Pans", "500", "0.6")
    enter_size(tab, "Measure Pillows", "80", "3.2")
    expect tab.texts(css(".stage")) == ["Awaiting approval"]

    switch_to(tab, "Bo")
    tab.click("Pillows")
    tab.click("See the new bill")
    expect tab.is_visible("Your new share is $1,338.00, up from $1,204.40.")
    tab.click("Approve")
    tab.click("Yes, approve")

    switch_to(tab, "admin")
    tab.click("1001")
    tab.click("Finalize…")
    tab.click("Finalize shipment")
    expect tab.texts(css(".stage")) == ["Final"]
    expect tab.texts(css(".new-bill td")) == [
      "$2,000.00", "$799.60", "$1,200.40",
      "$2,137.60", "$799.60", "$1,338.00",
      "$4,137.60", "$1,599.20", "$2,538.40",
    ]
  })
}
