// The example in README.md, step by step. Keep the two alike.
import test_tabs { css, open_tab }
import server/scenarios
import ./account { sign_in_by_form }
import ./main { play }

test "a new manager takes one repair from the sale to its completion" with scenarios, test_tabs {
  play(() => {
    tab = open_tab("/")
    sign_in_by_form(tab, "admin", "a-password")
    tab.click("Parts")
    tab.click("Add common parts")

    tab.click("Board")
    tab.click("Record a sale")
    tab.type("Owner's name", "Ann")
    tab.type("Owner's email", "admin@example.com")
    tab.type("Kind of appliance", "Washing machine")
    tab.type("Make and model", "Norda W8")
    tab.type("Serial number", "W-1")
    tab.type("Months for labor", "0")
    tab.click("Record the sale")

    tab.click("Report a fault")
    tab.type("What's wrong?", "It won't drain.")
    tab.click("Send the report")

    tab.click("Write a quote")
    tab.type("Add a part", "pump")
    tab.press("enter")
    tab.click("Add labor")
    tab.type("Task 1", "Fit and test")
    tab.type("Hours for task 1", "1.5")
    tab.click("Send the quote")
    expect tab.texts(css(".totals dd")) == ["$184.00", "$64.00", "$120.00"]

    tab.click("Accept the quote")
    tab.click("Complete the repair")
    tab.click("Yes, it's done")
    expect tab.is_visible("The work in quote 1 is done, and its price is $120.00.")
    tab.click("Norda W8")
    expect tab.texts(css(".track strong")) == ["Labor", "Original parts", "Drain pump"]
    expect tab.is_visible("Own warranty through May 30, 2027")
    expect tab.texts(css(".track .status"))[2] == "Covered through Mar 1, 2029"
  })
}
