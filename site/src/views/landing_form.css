form { display: grid; gap: 0.9rem; max-width: none }
form > button { justify-self: stretch; width: 100% }
