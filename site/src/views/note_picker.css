fieldset { display: grid; gap: 5px; min-width: 0; margin: 0 }

.line { display: flex; align-items: center; gap: 6px }
.picked { flex: 1; text-align: center; white-space: nowrap }
