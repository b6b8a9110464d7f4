<!DOCTYPE html>
<html lang="fr">
<head>
<meta charset="utf-8">
<meta name="viewport" content="width=device-width, initial-scale=1">
<title>Barème de l’impôt</title>
<style>
body { font-family: sans-serif; line-height: 1.4; max-width: 50em; margin: auto; padding: 1em }
h1, h2, h3 { color: #000091; break-after: avoid }
table { border-collapse: collapse; margin: 1em 0; break-inside: avoid }
th, td { border: 1px solid #bbb; padding: 0.3em 0.7em; text-align: right }
th { background: #f0f0fa }
.bands tr > :last-child, .example tr > :first-child { text-align: left }
</style>
</head>
<body>
<h1>Barème de l’impôt</h1>
<p>Cherchez la tranche de votre revenu en euros entiers, et calculez sa formule sans arrondir.</p>
<p>Arrondissez ensuite le résultat à l’euro le plus proche. À mi-chemin, arrondissez au-dessus.</p>
<p>Un résultat négatif est un remboursement, et s’arrondit ainsi : -12,50 € devient -12 €.</p>
<h2>A</h2>
<table class="bands">
<tr><th>Revenu de</th><th>à</th><th>Impôt</th></tr>
<tr><td>0 €</td><td>1 €</td><td>revenu × -499,9</td></tr>
<tr><td>2 €</td><td>et plus</td><td>revenu × 0,1 - 500 €</td></tr>
</table>
<h3>Sauts de l’impôt</h3>
<ul>
<li>Quand le revenu passe de 0 € à 1 €, l’impôt baisse de 500 € : il passe de 0 € à -500 €.</li>
</ul>
<h2>Exemples de calcul</h2>
<h3>A</h3>
<table class="example">
<tr><th>Revenu</th><th>1 €</th><th>2 €</th></tr>
<tr><th>Impôt avant arrondi</th><td>-499,90 €</td><td>-499,80 €</td></tr>
</table>
<ul>
<li>Pour 1 €, le barème donne 1 € × -499,9 = -499,90 €, soit un remboursement de 500 €.</li>
<li>Pour 2 €, le barème donne 2 € × 0,1 - 500 € = -499,80 €, soit un remboursement de 500 €.</li>
</ul>
</body>
</html>
