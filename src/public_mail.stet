// Anyone can get an address at one of these. If it were a company's domain, they could then read
// that company's requests.

// These have a domain in many countries.
const services: List<Text> = ["aol", "gmx", "hotmail", "live", "outlook", "yahoo", "yandex"]

const other_domains: List<Text> = [
  "126.com", "163.com", "att.net", "btinternet.com", "comcast.net", "daum.net", "fastmail.com",
  "free.fr", "gmail.com", "googlemail.com", "hey.com", "icloud.com", "libero.it", "mac.com",
  "mail.com", "mail.ru", "me.com", "msn.com", "naver.com", "orange.fr", "pm.me", "proton.me",
  "protonmail.ch", "protonmail.com", "qq.com", "rediffmail.com", "seznam.cz", "sina.com",
  "t-online.de", "tuta.com", "tutanota.com", "uol.com.br", "verizon.net", "web.de", "wp.pl",
  "ymail.com", "zoho.com", "zohomail.com",
]

pub fn is_at(domain: Str) -> Bool {
  match domain.split('.').list() {
    [name, _] | [name, "co" | "com", _] if services.has(name) => true
    else => other_domains.has(domain)
  }
}
