<!DOCTYPE html>
<html lang="fr">
<head>
<meta charset="utf-8">
<meta name="viewport" content="width=device-width, initial-scale=1">
<title>Barème de l’impôt</title>
<style>
body { font-family: sans-serif; line-height: 1.4; max-width: 50em; margin: auto; padding: 1em }
h1, h2, h3 { color: #000091; break-after: avoid }
table { border-collapse: collapse; margin: 1em 0; break-inside: avoid }
th, td { border: 1px solid #bbb; padding: 0.3em 0.7em; text-align: right }
th { background: #f0f0fa }
.bands tr > :last-child, .example tr > :first-child { text-align: left }
</style>
</head>
<body>
<h1>Barème de l’impôt</h1>
<p>Cherchez la tranche de votre revenu en euros entiers, et calculez sa formule sans arrondir.</p>
<p>Arrondissez ensuite le résultat à l’euro le plus proche. À mi-chemin, arrondissez au-dessus.</p>
<p>Un résultat négatif est un remboursement, et s’arrondit ainsi : -12,50 € devient -12 €.</p>
<h2>Seul</h2>
<table class="bands">
<tr><th>Revenu de</th><th>à</th><th>Impôt</th></tr>
<tr><td>0 €</td><td>200 €</td><td>-50 €</td></tr>
<tr><td>201 €</td><td>et plus</td><td>revenu × 0,12345 - 74,69 €</td></tr>
</table>
<h2>Exemples de calcul</h2>
<h3>Seul</h3>
<table class="example">
<tr><th>Revenu</th><th>200 €</th><th>201 €</th></tr>
<tr><th>Crédit d’impôt</th><td>50 €</td><td>50 €</td></tr>
<tr><th>Impôt avant arrondi</th><td>-50 €</td><td>-49,88 €</td></tr>
</table>
<ul>
<li>Pour 200 €, le barème donne le montant fixe de -50 €, soit un remboursement de 50 €.</li>
<li>Pour 201 €, le barème donne 201 € × 0,12345 - 74,69 € ≈ -49,88 €, soit un remboursement de 50 €.</li>
</ul>
</body>
</html>
