.help { width: 58rem; max-width: calc(100vw - 1.5rem) }
header { display: flex; align-items: center; justify-content: space-between }
h2 { margin: 0 }
h3 { margin: 0 0 8px }
.parts { display: grid; grid-template-columns: repeat(auto-fit, minmax(min(100%, 22rem), 1fr)); gap: 16px 36px }
ol { display: grid; gap: 8px; margin: 0 0 20px; padding: 0 }
li { display: flex; align-items: baseline; gap: 10px; margin: 0 }
.phrases { display: block; margin: 0 }
dt { color: var(--primary-text); font: 700 13px var(--font-code) }
dd { margin: 0 0 9px }
p + p { margin-top: 8px }
