<!DOCTYPE html>
<html lang="fr">
<head>
<meta charset="utf-8">
<meta name="viewport" content="width=device-width, initial-scale=1">
<title>Formulaire 2.042 &lt;b&gt; &amp; annexes</title>
<style>
body { font-family: sans-serif; line-height: 1.4; max-width: 50em; margin: auto; padding: 1em }
h1, h2, h3 { color: #000091; break-after: avoid }
table { border-collapse: collapse; margin: 1em 0; break-inside: avoid }
th, td { border: 1px solid #bbb; padding: 0.3em 0.7em; text-align: right }
th { background: #f0f0fa }
.bands tr > :last-child, .example tr > :first-child { text-align: left }
</style>
</head>
<body>
<h1>Formulaire 2.042 &lt;b&gt; &amp; annexes</h1>
<p>Revenu à retenir : Case &lt;1AJ&gt;</p>
<p>Cherchez la tranche de votre revenu en euros entiers, et calculez sa formule sans arrondir.</p>
<p>Arrondissez ensuite le résultat au centime supérieur.</p>
<h2>Revenu &lt; 1.500 &amp; &gt; 0</h2>
<table class="bands">
<tr><th>Revenu de</th><th>à</th><th>Impôt</th></tr>
<tr><td>0 €</td><td>et plus</td><td>revenu × 0,125 + 1 234,50 €</td></tr>
</table>
<h2>Exonéré &amp;amp; autres</h2>
<table class="bands">
<tr><th>Revenu de</th><th>à</th><th>Impôt</th></tr>
<tr><td>0 €</td><td>et plus</td><td>revenu × 0,125</td></tr>
</table>
</body>
</html>
