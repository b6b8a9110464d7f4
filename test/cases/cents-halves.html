<!DOCTYPE html>
<html lang="fr">
<head>
<meta charset="utf-8">
<meta name="viewport" content="width=device-width, initial-scale=1">
<title>Forfait de 0,125 €</title>
<style>
body { font-family: sans-serif; line-height: 1.4; max-width: 50em; margin: auto; padding: 1em }
h1, h2, h3 { color: #000091; break-after: avoid }
table { border-collapse: collapse; margin: 1em 0; break-inside: avoid }
th, td { border: 1px solid #bbb; padding: 0.3em 0.7em; text-align: right }
th { background: #f0f0fa }
.bands tr > :last-child, .example tr > :first-child { text-align: left }
</style>
</head>
<body>
<h1>Forfait de 0,125 €</h1>
<p>Cherchez la tranche de votre revenu en euros entiers, et calculez sa formule sans arrondir.</p>
<p>Arrondissez ensuite le résultat au centime inférieur.</p>
<h2>Foyer à 1,2345 €</h2>
<table class="bands">
<tr><th>Revenu de</th><th>à</th><th>Impôt</th></tr>
<tr><td>0 €</td><td>100 €</td><td>0 €</td></tr>
<tr><td>101 €</td><td>et plus</td><td>revenu × 0,1 - 10 €</td></tr>
</table>
<h2>Exemples de calcul</h2>
<h3>Foyer à 1,2345 €</h3>
<table class="example">
<tr><th>Revenu</th><th>100 €</th><th>101 €</th></tr>
<tr><th>Forfait de 0,125 €</th><td>0,13 €</td><td>0,13 €</td></tr>
<tr><th>Reprise</th><td>-0,12 €</td><td>-0,12 €</td></tr>
<tr><th>Frais</th><td>2,50 €</td><td>2,50 €</td></tr>
<tr><th>Plafond</th><td>1 000 €</td><td>1 000 €</td></tr>
<tr><th>Écart</th><td>0 €</td><td>0 €</td></tr>
<tr><th>Coefficient</th><td>0,125</td><td>0,125</td></tr>
<tr><th>Impôt avant arrondi</th><td>0 €</td><td>0,10 €</td></tr>
</table>
<ul>
<li>Pour 100 €, le barème donne le montant fixe de 0 €, soit un impôt de 0 €.</li>
<li>Pour 101 €, le barème donne 101 € × 0,1 - 10 € = 0,10 €, soit un impôt de 0,10 €.</li>
</ul>
</body>
</html>
