# prefixes
Chooses a limited number of prefix rules that catch the keys you want, and as little else as possible.
