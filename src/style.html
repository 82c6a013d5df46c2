<style>
  body { font: 10.5pt/1.4 system-ui, sans-serif; margin: 2em; color: #1b1b1b; }
  h2 { margin-top: 1.6em; }
  table { border-collapse: collapse; width: 100%; }
  th, td { border: 1px solid #b8b8b8; padding: 0.35em 0.6em; text-align: left; vertical-align: top; }
  th { background: #ececec; }
  td { white-space: pre-line; min-width: 6em; }
  td:nth-child(1), .evidence td:nth-child(2), .gaps td:nth-child(2) { white-space: nowrap; }
  tr { break-inside: avoid; }
  tr.flagged { background: #fdecea; }
  tr.flagged td:nth-child(2) { color: #a31515; font-weight: 600; }
  @page { size: landscape; }
</style>
