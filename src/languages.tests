import test_tabs { BrowserTab, css, open_blank_tab, role }
import server/scenarios { wait }
import ./neighborhood { visit }

with scenarios, test_tabs

test "a phone that's in Portuguese gets the page and its refusals in Portuguese" {
  visit(here => {
    here.promise_friday()
    tab = open_blank_tab()
    tab.set_language("pt-BR")
    tab.visit("/threads/{here.trench}")
    tab.type("E-mail", "lia@example.com")
    tab.type("Senha", "a-password")
    tab.click(role(:button, "Entrar"))
    expect tab.texts(css(".promise .badge")) == ["No prazo"]
    tab.click("Mudar a data")
    tab.type("Nova data", "2027-03-05")
    tab.type("Por que a data mudou?", "Choveu.")
    tab.click("Remarcar")
    expect tab.is_visible("Essa já é a data prometida.")
  })
}

fn expect_the_warning(tab: BrowserTab) {
  expect tab.has_text(
    css("dialog"),
    "Só confirme o que você viu com os próprios olhos. Seus vizinhos e o projeto vão ver o seu nome.",
  )
  expect tab.is_visible(role(:button, "Eu vi"))
}

test "confirming warns in the same Portuguese on the report's day and after it" {
  visit(here => {
    here.promise_friday()
    here.report()
    tab = here.ana.open_tab("/threads/{here.trench}?lang=pt-BR")
    tab.click("Sim, está")
    expect tab.is_visible("Confirmar “Close the trench”?")
    expect_the_warning(tab)
    tab.click("Voltar")
    expect here.record().confirmations == 0

    tab.close()
    wait(24h)
    next_day = here.ana.open_tab("/threads/{here.trench}?lang=pt-BR")
    next_day.click("Sim, está")
    expect next_day.is_visible("Quando ficou pronto?")
    expect_the_warning(next_day)
  })
}

test "the language can be switched either way, and the screen stays as it was" {
  visit(here => {
    tab = here.ana.open_tab("/forum?search=bakery")
    tab.click("Português")
    expect tab.texts(css("h1")) == ["Fórum"] and tab.value("Buscar nos títulos") == "bakery"
    tab.click("English")
    expect tab.texts(css("h1")) == ["Forum"]
  })
}

// An address's path, its parameters other than the language, and what follows its #.
fn without_language(address: Str) -> (Text, List<Text>, Text?) {
  (sent, fragment) = address.cut('#')
  (path, query) = sent.cut('?')
  parameters = (query else "").split('&').list().map(it => Text(it))
  (
    path,
    parameters.filter(it => not it.is_empty() and not it.starts_with("lang=")).sorted(),
    fragment.map(it => Text(it)),
  )
}

test "on any screen, switching language changes nothing else in the address, however often" {
  visit(here => {
    screens: List<Text> = [
      "/", "/lanes/{here.sol}?show=kept", "/forum?lane={here.sol}&search=bakery",
      "/threads/{here.trench}", "/for-you", "/account", "/forgot-password", "/reset", "/nowhere",
    ]
    address = screens[each(0..screens.size)] + each("", "#waiting", "#09af-_.~%20%25")
    tab = here.ana.open_tab(address)
    for link in ["Português", "English", "Português"] {
      tab.click(link)
      expect without_language(tab.address()) == without_language(address)
    }
  })
}

test "the board's figures all fit a small phone, even with Portuguese's longer words" {
  visit(here => {
    here.promise_friday()
    tab = here.ana.open_tab("/?lang=pt-BR")
    tab.resize(340, 700)
    overdue = tab.bounding_box(css("th", text: "Atrasadas"))
    expect overdue.x + overdue.width <= 340.0 and not tab.overflows_horizontally(css("html"))
  })
}

test "a promise's dates fit a small phone in Portuguese" {
  visit(here => {
    here.promise_friday()
    here.report()
    tab = here.ana.open_tab("/threads/{here.trench}?lang=pt-BR")
    tab.resize(340, 700)
    expect tab.texts(css(".dates")) == ["Disseram até sex., 5 de mar. de 2027"]
    expect tab.texts(css(".story time")) == ["01/03/2027", "01/03/2027"]
    for part in [css("html"), css(".dates"), css(".story .reported time")] {
      expect not tab.overflows_horizontally(part)
    }
  })
}
