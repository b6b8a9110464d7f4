<!DOCTYPE html>
<html lang="fr">
<head>
<meta charset="utf-8">
<meta name="viewport" content="width=device-width, initial-scale=1">
<title>Barème de l’impôt</title>
<style>
body { font-family: sans-serif; line-height: 1.4; max-width: 50em; margin: auto; padding: 1em }
h1, h2, h3 { color: #000091; break-after: avoid }
table { border-collapse: collapse; margin: 1em 0; break-inside: avoid }
th, td { border: 1px solid #bbb; padding: 0.3em 0.7em; text-align: right }
th { background: #f0f0fa }
.bands tr > :last-child, .example tr > :first-child { text-align: left }
</style>
</head>
<body>
<h1>Barème de l’impôt</h1>
<p>Cherchez la tranche de votre revenu en euros entiers, et calculez sa formule sans arrondir.</p>
<p>Arrondissez ensuite le résultat à l’euro le plus proche. À mi-chemin, arrondissez au-dessus.</p>
<h2>A</h2>
<table class="bands">
<tr><th>Revenu de</th><th>à</th><th>Impôt</th></tr>
<tr><td>0 €</td><td>10 €</td><td>0 €</td></tr>
<tr><td>11 €</td><td>et plus</td><td>100,496 €</td></tr>
</table>
<h3>Sauts de l’impôt</h3>
<ul>
<li>Quand le revenu passe de 10 € à 11 €, l’impôt augmente de 100 € : il passe de 0 € à 100 €.</li>
</ul>
<h3>Quand gagner plus laisse moins</h3>
<ul>
<li>Quand le revenu passe de 10 € à 11 €, ce qui reste tombe de 10 € à -89 €. Il faut un revenu de 110 € pour compenser cette perte.</li>
</ul>
<h2>Exemples de calcul</h2>
<h3>A</h3>
<table class="example">
<tr><th>Revenu</th><th>10 €</th><th>11 €</th></tr>
<tr><th>Impôt avant arrondi</th><td>0 €</td><td>100,50 €</td></tr>
</table>
<ul>
<li>Pour 10 €, le barème donne le montant fixe de 0 €, soit un impôt de 0 €.</li>
<li>Pour 11 €, le barème donne le montant fixe de 100,496 €, soit un impôt de 100 €.</li>
</ul>
</body>
</html>
