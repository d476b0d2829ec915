test "a company is recognized with or without its ending, however that's written" {
  ending = each(
    "Inc",
    "Incorporated",
    "Corp.",
    "Corporation",
    "Ltd",
    "Limited",
    "LIMITED",
    "Company",
    "& Co.",
    "and Company",
    "Co., Ltd.",
    "L.L.C.",
    "Limited Liability Company",
    "Public Limited Company",
    "LLP",
    "Pty Ltd",
    "Private Limited",
    "S.A.",
    "Société Anonyme",
    "S.à r.l.",
    "A/S",
    "B.V.",
    "GmbH & Co. KG",
    "Holdings, Inc.",
    "Group plc",
  )
  name = "Harbor Freight {ending}"
  expect mentions("SSO for Harbor Freight", name)
  expect mentions("SSO for {name}", name)
  expect mentions("SSO for Harbor Freight AG", name)
  expect not mentions("Freight labels for any {ending}", name)
}

test mentions {
  "SSO for Acme", "The Acme Company"        => true
  "Limited exports", "Dune Limited"         => false
  "SSO for Limited", "Limited Inc"          => true
  "Fix the export", "The Limited"           => false
  "Group exports", "Group Nine"             => false
  "Salt the passwords", "Salt and Pepper"   => false
  "A dark theme", "Dark Company Outfitters" => false
}
