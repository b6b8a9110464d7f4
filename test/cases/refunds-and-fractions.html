<!DOCTYPE html>
<html lang="fr">
<head>
<meta charset="utf-8">
<meta name="viewport" content="width=device-width, initial-scale=1">
<title>Barème de l’impôt</title>
<style>
body { font-family: sans-serif; line-height: 1.4; max-width: 50em; margin: auto; padding: 1em }
h1, h2, h3 { color: #000091; break-after: avoid }
table { border-collapse: collapse; margin: 1em 0; break-inside: avoid }
th, td { border: 1px solid #bbb; padding: 0.3em 0.7em; text-align: right }
th { background: #f0f0fa }
.bands tr > :last-child, .example tr > :first-child { text-align: left }
</style>
</head>
<body>
<h1>Barème de l’impôt</h1>
<p>Cherchez la tranche de votre revenu en euros entiers, et calculez sa formule sans arrondir.</p>
<p>Arrondissez ensuite le résultat à l’euro inférieur.</p>
<p>Un résultat négatif est un remboursement, et s’arrondit ainsi : -12,50 € devient -13 €.</p>
<h2>Parent</h2>
<table class="bands">
<tr><th>Revenu de</th><th>à</th><th>Impôt</th></tr>
<tr><td>0 €</td><td>100 €</td><td>revenu × 1/3 - 100/3 €</td></tr>
<tr><td>101 €</td><td>200 €</td><td>-12,50 €</td></tr>
<tr><td>201 €</td><td>et plus</td><td>50 € - revenu × 0,5</td></tr>
</table>
<h3>Sauts de l’impôt</h3>
<ul>
<li>Quand le revenu passe de 100 € à 101 €, l’impôt baisse de 13 € : il passe de 0 € à -13 €.</li>
<li>Quand le revenu passe de 200 € à 201 €, l’impôt baisse de 38 € : il passe de -13 € à -51 €.</li>
</ul>
<h2>Exemples de calcul</h2>
<h3>Parent</h3>
<table class="example">
<tr><th>Revenu</th><th>100 €</th><th>101 €</th></tr>
<tr><th>Solde</th><td>0 €</td><td>-12,50 €</td></tr>
</table>
<ul>
<li>Pour 100 €, le barème donne 100 € × 1/3 - 100/3 € = 0 €, soit un impôt de 0 €.</li>
<li>Pour 101 €, le barème donne le montant fixe de -12,50 €, soit un remboursement de 13 €.</li>
</ul>
<table class="example">
<tr><th>Revenu</th><th>200 €</th><th>201 €</th></tr>
<tr><th>Solde</th><td>-12,50 €</td><td>-50,50 €</td></tr>
</table>
<ul>
<li>Pour 200 €, le barème donne le montant fixe de -12,50 €, soit un remboursement de 13 €.</li>
<li>Pour 201 €, le barème donne 50 € - 201 € × 0,5 = -50,50 €, soit un remboursement de 51 €.</li>
</ul>
</body>
</html>
