.help { width: 42rem; font-size: 0.92rem }
.stack { gap: 0.55rem }
h2, p, ol, li { margin: 0 }
ol { display: grid; gap: 0.3rem; padding-left: 1.3rem }
.street { width: 100%; max-height: 5.5rem }
.legend { display: grid; grid-template-columns: 2.5rem 1fr; align-items: center; gap: 0.6rem }
