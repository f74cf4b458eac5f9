# The Milk Tanker Rounds

A dispatch game, played over HTTP. You send milk tankers round an invented New Zealand district
through the spring peak.
