<style>
@page { size: A4; margin: 18mm 15mm; @bottom-center { content: counter(page); } }
body { font: 10.5pt/1.35 "Charis SIL", "Gentium Plus", "Noto Serif", serif; max-width: 180mm; margin: auto; }
h1, h2, h3, nav { text-align: center; break-after: avoid; }
h3 { margin: 1em 0 0.4em; border-bottom: 0.5pt solid; }
section + section { break-before: page; }
.columns { columns: 2; column-gap: 8mm; }
p { margin: 0 0 0.3em; padding-left: 1.2em; text-indent: -1.2em; orphans: 2; widows: 2; }
a { color: inherit; text-decoration: none; font-weight: bold; }
sub { font-size: 70%; line-height: 0; }
small, .dialects { font-family: "Andika", "Noto Sans", sans-serif; font-size: 80%; }
.meaning + .meaning, .references, .item + .item, .phrase { display: block; text-indent: 0; }
:target { background: #fff3b0; }
@media print { nav { display: none; } :target { background: none; } }
</style>
