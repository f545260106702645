form { gap: 0.5rem }
label { align-items: center; grid-template-columns: repeat(2, minmax(0, 1fr)); overflow-wrap: anywhere }
