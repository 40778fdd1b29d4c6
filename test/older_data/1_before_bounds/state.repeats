†ЁЌЯPGхрўтr…xОgќ3§еЮƒЮ€Жд_CуHЕ"