.matching { display: grid; gap: 1rem; margin: 0 auto; max-width: 36rem; padding: 2.25rem 1.5rem 3rem }
form { gap: 0.5rem; max-width: none }
label { align-items: center; display: grid; grid-template-columns: repeat(2, minmax(0, 1fr)); overflow-wrap: anywhere }
