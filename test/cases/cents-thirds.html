<!DOCTYPE html>
<html lang="fr">
<head>
<meta charset="utf-8">
<meta name="viewport" content="width=device-width, initial-scale=1">
<title>Barème de l’impôt</title>
<style>
body { font-family: sans-serif; line-height: 1.4; max-width: 50em; margin: auto; padding: 1em }
h1, h2, h3 { color: #000091; break-after: avoid }
table { border-collapse: collapse; margin: 1em 0; break-inside: avoid }
th, td { border: 1px solid #bbb; padding: 0.3em 0.7em; text-align: right }
th { background: #f0f0fa }
.bands tr > :last-child, .example tr > :first-child { text-align: left }
</style>
</head>
<body>
<h1>Barème de l’impôt</h1>
<p>Cherchez la tranche de votre revenu en euros entiers, et calculez sa formule sans arrondir.</p>
<p>Arrondissez ensuite le résultat à l’euro inférieur.</p>
<h2>Couple, 2 enfants</h2>
<table class="bands">
<tr><th>Revenu de</th><th>à</th><th>Impôt</th></tr>
<tr><td>0 €</td><td>3 000 €</td><td>0 €</td></tr>
<tr><td>3 001 €</td><td>et plus</td><td>revenu × 0,125 - 375 €</td></tr>
</table>
<h2>Exemples de calcul</h2>
<h3>Couple, 2 enfants</h3>
<table class="example">
<tr><th>Revenu</th><th>3 000 €</th><th>3 001 €</th></tr>
<tr><th>Revenu par part</th><td>1 000 €</td><td>1 000,33 €</td></tr>
<tr><th>Fraction du revenu</th><td>1/3</td><td>1/3</td></tr>
<tr><th>Taux par part</th><td>25/6 %</td><td>25/6 %</td></tr>
<tr><th>Impôt avant arrondi</th><td>0 €</td><td>0,13 €</td></tr>
</table>
<ul>
<li>Pour 3 000 €, le barème donne le montant fixe de 0 €, soit un impôt de 0 €.</li>
<li>Pour 3 001 €, le barème donne 3 001 € × 0,125 - 375 € ≈ 0,13 €, soit un impôt de 0 €.</li>
</ul>
</body>
</html>
