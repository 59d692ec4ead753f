test unwrap {
  "Corner \r\nCafe\r\nTotal\r\n", false => "Corner Cafe\nTotal\n"
  "Cor \nner  \nCafe\n", true           => "Corner Cafe\n"
  ">> a \n>> b \n> c\n", false          => ">> a b \n> c\n"
  "a \n-- \nAnn\n", false               => "a \n-- \nAnn\n"
  "a \n\nb\n", false                    => "a \nb\n"
}
