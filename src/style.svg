<style>
svg { background: #0d1226; font-family: "Helvetica Neue", Arial, sans-serif; font-size: 15px; fill: #dfe6f7 }
path { fill: none; stroke-linejoin: round }
.backdrop { fill: #0d1226 }
.panel { fill: #04060f; stroke: #2b3558 }
.title { font-size: 32px; font-weight: bold }
.reading { fill: #ffe9a3 }
.heading { font-size: 19px; font-weight: bold }
.note { fill: #9aa7cb }
.subtitle { font-size: 17px; fill: #9aa7cb }
.axis { font-size: 12px; fill: #8390b6 }
.middle { text-anchor: middle }
.end { text-anchor: end }
.name, .who-passes { text-anchor: middle; stroke: #04060f; stroke-width: 3px; paint-order: stroke }
.sun { fill: #ffe9a3 }
.home { fill: none; stroke: #fff; stroke-width: 1.2px }
.grid { stroke: #18203c }
.stars { opacity: .8 }
.orbit { stroke-width: 1.2px; opacity: .45 }
.sight { stroke-width: 1.2px; opacity: .6 }
.swinging-back { stroke-width: 3px }
.trail.forward { stroke-width: 1.3px; opacity: .7 }
.trail.backward { stroke-width: 3.2px }
.arrow { fill: inherit }
.turning-line { stroke-dasharray: 3 5; opacity: .65 }
.spot { fill: #fff }
.who-passes { fill: #ffd25e }
.lineup { stroke: #ffd25e; stroke-width: 1.5px }
.sign { fill: #ffd25e; stroke: #04060f; stroke-width: 1.5px }
.number { font-size: 12px; font-weight: bold; text-anchor: middle; dominant-baseline: central }
.small { font-size: 8px }
.badge circle { stroke-width: 1.5px }
.badge.backward text, .badge.forward circle { fill: #04060f }
.viewfinder { fill: #fff; fill-opacity: .07; stroke: #8390b6 }
.bar.forward { opacity: .5 }
.bar.backward { stroke-width: 9px }
.needle { fill: #fff }
.preview { stroke-width: 2px; stroke-dasharray: 2 7; opacity: .6 }
</style>
<radialGradient id="glow"><stop stop-color="#ffd25e" stop-opacity=".7"/><stop offset="1" stop-color="#ffd25e" stop-opacity="0"/></radialGradient>
