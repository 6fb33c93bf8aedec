<svg xmlns="http://www.w3.org/2000/svg" viewBox="0 0 420 250">
<defs>
<g id="a"><rect width="44" height="60"/><path d="M-2 0h48v4H-2zM8 13h9v10H8zM27 13h9v23h-9z" fill="#3d2b24" opacity=".7"/></g>
<g id="b"><rect width="44" height="60"/><path d="M-2 0h48v4H-2zM8 12h10v10H8zM26 12h10v10H26z" fill="#3d2b24" opacity=".7"/><path d="M25 0l-2-10h18L39 0z" fill="#2473c2"/><path d="M22-10l10-3 10 3z" fill="#1b5fa6"/></g>
</defs>
<circle cx="92" cy="72" r="34" fill="#f5c04e"/>
<path d="M0 250C90 215 150 70 285 24c60-18 105 6 135 34v192z" fill="#5b8f5f"/>
<use href="#a" x="236" y="58" fill="#f0d9b5"/>
<use href="#b" x="282" y="58" fill="#8fae6b"/>
<use href="#a" x="328" y="52" fill="#e9cfa0"/>
<use href="#b" x="188" y="94" fill="#c9683f"/>
<use href="#b" x="234" y="84" fill="#d98c94"/>
<use href="#a" x="310" y="93" fill="#5f9ea0"/>
<use href="#b" x="356" y="88" fill="#e3a857"/>
<use href="#b" x="128" y="126" fill="#c9683f"/>
<use href="#a" x="174" y="118" fill="#d9825b"/>
<use href="#a" x="220" y="121" fill="#b9553a"/>
<use href="#a" x="290" y="118" fill="#f0d9b5"/>
<use href="#b" x="336" y="129" fill="#8fae6b"/>
<use href="#b" x="378" y="127" fill="#e9cfa0"/>
<use href="#a" x="78" y="162" fill="#c9683f"/>
<use href="#a" x="124" y="160" fill="#d98c94"/>
<use href="#b" x="170" y="164" fill="#5f9ea0"/>
<use href="#b" x="270" y="163" fill="#e3a857"/>
<use href="#a" x="316" y="162" fill="#c9683f"/>
<use href="#a" x="362" y="166" fill="#d9825b"/>
<use href="#b" x="18" y="192" fill="#b9553a"/>
<use href="#a" x="64" y="191" fill="#f0d9b5"/>
<use href="#a" x="110" y="205" fill="#8fae6b"/>
<use href="#a" x="156" y="200" fill="#e9cfa0"/>
<use href="#a" x="248" y="203" fill="#c9683f"/>
<use href="#a" x="294" y="196" fill="#d98c94"/>
<use href="#a" x="340" y="200" fill="#5f9ea0"/>
<use href="#a" x="380" y="199" fill="#e3a857"/>
<path d="M282 104h24l-62 146h-42z" fill="#e8e0d2"/>
<path d="M277 114h25M270 125h27M264 136h28M258 147h29M252 158h31M246 169h32M240 180h33M234 191h35M228 202h36M222 213h37M216 224h39M210 235h40M204 246h42" stroke="#b3a893" stroke-width="2"/>
</svg>
