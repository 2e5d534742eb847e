import ./helpers/reports { report_on }
import ./helpers/summaries { groups }

test "a name's capitals are compared as a phrase, and not word by word" {
  expect groups("Control Panel is the Control Panel, a panel that you control.") == []
  expect groups("the Control Panel, the Control Panel, the control panel, a panel")
    == ["Control Panel 2, control panel 1"]
}

test "a sentence's first word doesn't make a name of the next" {
  expect groups("Open{each(" ", "-")}Panel now. A panel is a panel.") == ["panel 2, Panel 1"]
}

test "a name hides no other mistake in its words" {
  expect groups("on GitHub, GitHub and Github Actions") == ["GitHub 2, Github 1"]
  expect groups("the Webhook Editor", "prefer: webhook") == ["Webhook 1"]
}

test "a name is listed as a whole, with or without a common word or an ending" {
  page = "Open the Control Panel, then the Control Panel, then the control panel. "
    + "Each panel is a panel.\n"
    + "Open My Account, then My Accounts, then my account. An account is free.\n"
  expect report_on(page) == """
    Use "Control Panel" (majority)
         2  Control Panel
         1  control panel
              a.md:1:58: control panel

    Use "My Account" (majority)
         2  My Account
         1  my account
              a.md:2:41: my account

    """
}
