.pair { display: grid; grid-template-columns: repeat(auto-fit, minmax(180px, 1fr)); gap: 14px 20px }

fieldset { display: grid; gap: 5px; min-width: 0; margin: 0 }

.line { display: flex; align-items: center; gap: 6px }
.picked { flex: 1; text-align: center; white-space: nowrap }
