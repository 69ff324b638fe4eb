.pair { display: grid; grid-template-columns: repeat(auto-fit, minmax(180px, 1fr)); gap: 14px 20px }

fieldset { display: grid; gap: 5px; min-width: 0; margin: 0 }

.line { display: flex; align-items: center; gap: 6px }
.picked { flex: 1; text-align: center; white-space: nowrap }

.face {
  width: 54px;
  border-radius: 3px;
  font-size: 0.82rem;
  font-weight: 700;
  line-height: 24px;
  text-align: center;
  color: white;
  background: var(--note);
}
