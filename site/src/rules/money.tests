expect with_cents(125_000) == "$1,250.00"
expect with_cents(5) == "$0.05"
expect exact(125_000) == "$1,250"
expect exact(2_575) == "$25.75"
expect whole(199_999) == "$1,999"
