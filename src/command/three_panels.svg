<svg xmlns="http://www.w3.org/2000/svg" viewBox="0 0 1100 870" width="1100" height="870" font-family="sans-serif" font-size="13" fill="#444">
<title>Dialogue pace. Seed 2: 36 words in 7 cues</title>
<rect width="1100" height="870" fill="white"/>
<text x="64" y="32" font-size="20" font-weight="bold" fill="#111">Dialogue pace</text>
<text x="1064" y="32" text-anchor="end">Seed 2: 36 words in 7 cues</text>
<text x="64" y="68" font-weight="bold">Words per second</text>
<rect x="64" y="80" width="250" height="270" fill="#fde6dc"/>
<text x="189" y="94" text-anchor="middle" font-size="12">busy</text>
<rect x="564" y="80" width="20.8" height="270" fill="#808080" fill-opacity="0.25"/>
<text x="574.4" y="108" text-anchor="middle" font-size="12"></text>
<rect x="980.7" y="80" width="83.3" height="270" fill="#808080" fill-opacity="0.25"/>
<text x="1022.4" y="108" text-anchor="middle" font-size="12">silent</text>
<rect x="589" y="58" width="20" height="12" fill="#808080" fill-opacity="0.25"/>
<text x="615" y="68">silent</text>
<path d="M64 350h1000" stroke="black" stroke-opacity="0.12"/>
<text x="56" y="350" dy="4" text-anchor="end">0</text>
<path d="M64 296h1000" stroke="black" stroke-opacity="0.12"/>
<text x="56" y="296" dy="4" text-anchor="end">0.5</text>
<path d="M64 242h1000" stroke="black" stroke-opacity="0.12"/>
<text x="56" y="242" dy="4" text-anchor="end">1</text>
<path d="M64 188h1000" stroke="black" stroke-opacity="0.12"/>
<text x="56" y="188" dy="4" text-anchor="end">1.5</text>
<path d="M64 134h1000" stroke="black" stroke-opacity="0.12"/>
<text x="56" y="134" dy="4" text-anchor="end">2</text>
<path d="M64 80h1000" stroke="black" stroke-opacity="0.12"/>
<text x="56" y="80" dy="4" text-anchor="end">2.5</text>
<path d="M64 350v5" stroke="#888"/>
<text x="64" y="370" text-anchor="middle">0:00</text>
<path d="M147.3 350v5" stroke="#888"/>
<text x="147.3" y="370" text-anchor="middle">0:02</text>
<path d="M230.7 350v5" stroke="#888"/>
<text x="230.7" y="370" text-anchor="middle">0:04</text>
<path d="M314 350v5" stroke="#888"/>
<text x="314" y="370" text-anchor="middle">0:06</text>
<path d="M397.3 350v5" stroke="#888"/>
<text x="397.3" y="370" text-anchor="middle">0:08</text>
<path d="M480.7 350v5" stroke="#888"/>
<text x="480.7" y="370" text-anchor="middle">0:10</text>
<path d="M564 350v5" stroke="#888"/>
<text x="564" y="370" text-anchor="middle">0:12</text>
<path d="M647.3 350v5" stroke="#888"/>
<text x="647.3" y="370" text-anchor="middle">0:14</text>
<path d="M730.7 350v5" stroke="#888"/>
<text x="730.7" y="370" text-anchor="middle">0:16</text>
<path d="M814 350v5" stroke="#888"/>
<text x="814" y="370" text-anchor="middle">0:18</text>
<path d="M897.3 350v5" stroke="#888"/>
<text x="897.3" y="370" text-anchor="middle">0:20</text>
<path d="M980.7 350v5" stroke="#888"/>
<text x="980.7" y="370" text-anchor="middle">0:22</text>
<path d="M1064 350v5" stroke="#888"/>
<text x="1064" y="370" text-anchor="middle">0:24</text>
<path d="M334.8,153.6h0" fill="none" stroke="#8fb3d9" stroke-width="12" stroke-linejoin="round" stroke-linecap="round"/>
<path d="M782.8,168.1h0" fill="none" stroke="#8fb3d9" stroke-width="12" stroke-linejoin="round" stroke-linecap="round"/>
<path d="M919 64h20" stroke="#8fb3d9" stroke-width="3"/>
<text x="945" y="68">counting pauses</text>
<path d="M139,80 254.6,119.6 441.1,80h0" fill="none" stroke="#14508f" stroke-width="2" stroke-linejoin="round" stroke-linecap="round"/>
<path d="M603.6,110 697.3,80 845.3,134 947.3,80h0" fill="none" stroke="#14508f" stroke-width="2" stroke-linejoin="round" stroke-linecap="round"/>
<path d="M754 64h20" stroke="#14508f" stroke-width="3"/>
<text x="780" y="68">while speaking</text>
<text x="64" y="408" font-weight="bold">Pauses, in seconds</text>
<rect x="64" y="420" width="250" height="140" fill="#fde6dc"/>
<text x="189" y="434" text-anchor="middle" font-size="12">busy</text>
<rect x="564" y="420" width="20.8" height="140" fill="#808080" fill-opacity="0.25"/>
<text x="574.4" y="448" text-anchor="middle" font-size="12"></text>
<rect x="980.7" y="420" width="83.3" height="140" fill="#808080" fill-opacity="0.25"/>
<text x="1022.4" y="448" text-anchor="middle" font-size="12">silent</text>
<rect x="589" y="398" width="20" height="12" fill="#808080" fill-opacity="0.25"/>
<text x="615" y="408">silent</text>
<path d="M64 560h1000" stroke="black" stroke-opacity="0.12"/>
<text x="56" y="560" dy="4" text-anchor="end">0</text>
<path d="M64 532h1000" stroke="black" stroke-opacity="0.12"/>
<text x="56" y="532" dy="4" text-anchor="end">0.2</text>
<path d="M64 504h1000" stroke="black" stroke-opacity="0.12"/>
<text x="56" y="504" dy="4" text-anchor="end">0.4</text>
<path d="M64 476h1000" stroke="black" stroke-opacity="0.12"/>
<text x="56" y="476" dy="4" text-anchor="end">0.6</text>
<path d="M64 448h1000" stroke="black" stroke-opacity="0.12"/>
<text x="56" y="448" dy="4" text-anchor="end">0.8</text>
<path d="M64 420h1000" stroke="black" stroke-opacity="0.12"/>
<text x="56" y="420" dy="4" text-anchor="end">1</text>
<path d="M64 560v5" stroke="#888"/>
<text x="64" y="580" text-anchor="middle">0:00</text>
<path d="M147.3 560v5" stroke="#888"/>
<text x="147.3" y="580" text-anchor="middle">0:02</text>
<path d="M230.7 560v5" stroke="#888"/>
<text x="230.7" y="580" text-anchor="middle">0:04</text>
<path d="M314 560v5" stroke="#888"/>
<text x="314" y="580" text-anchor="middle">0:06</text>
<path d="M397.3 560v5" stroke="#888"/>
<text x="397.3" y="580" text-anchor="middle">0:08</text>
<path d="M480.7 560v5" stroke="#888"/>
<text x="480.7" y="580" text-anchor="middle">0:10</text>
<path d="M564 560v5" stroke="#888"/>
<text x="564" y="580" text-anchor="middle">0:12</text>
<path d="M647.3 560v5" stroke="#888"/>
<text x="647.3" y="580" text-anchor="middle">0:14</text>
<path d="M730.7 560v5" stroke="#888"/>
<text x="730.7" y="580" text-anchor="middle">0:16</text>
<path d="M814 560v5" stroke="#888"/>
<text x="814" y="580" text-anchor="middle">0:18</text>
<path d="M897.3 560v5" stroke="#888"/>
<text x="897.3" y="580" text-anchor="middle">0:20</text>
<path d="M980.7 560v5" stroke="#888"/>
<text x="980.7" y="580" text-anchor="middle">0:22</text>
<path d="M1064 560v5" stroke="#888"/>
<text x="1064" y="580" text-anchor="middle">0:24</text>
<path d="M172.3,546h0" fill="none" stroke="#c98a1b" stroke-width="12" stroke-linejoin="round" stroke-linecap="round"/>
<path d="M918.2,546h0" fill="none" stroke="#c98a1b" stroke-width="12" stroke-linejoin="round" stroke-linecap="round"/>
<path d="M919 404h20" stroke="#c98a1b" stroke-width="3"/>
<text x="945" y="408">within a sentence</text>
<path d="M332.8,420h0" fill="none" stroke="#7a3b8f" stroke-width="8" stroke-linejoin="round" stroke-linecap="round"/>
<path d="M622.3,420 730.7,420h0" fill="none" stroke="#7a3b8f" stroke-width="2" stroke-linejoin="round" stroke-linecap="round"/>
<path d="M754 404h20" stroke="#7a3b8f" stroke-width="3"/>
<text x="780" y="408">after a sentence</text>
<text x="64" y="618" font-weight="bold">Characters per second</text>
<rect x="64" y="630" width="250" height="200" fill="#fde6dc"/>
<text x="189" y="644" text-anchor="middle" font-size="12">busy</text>
<rect x="564" y="630" width="20.8" height="200" fill="#808080" fill-opacity="0.25"/>
<text x="574.4" y="658" text-anchor="middle" font-size="12"></text>
<rect x="980.7" y="630" width="83.3" height="200" fill="#808080" fill-opacity="0.25"/>
<text x="1022.4" y="658" text-anchor="middle" font-size="12">silent</text>
<rect x="589" y="608" width="20" height="12" fill="#808080" fill-opacity="0.25"/>
<text x="615" y="618">silent</text>
<path d="M64 830h1000" stroke="black" stroke-opacity="0.12"/>
<text x="56" y="830" dy="4" text-anchor="end">0</text>
<path d="M64 763.3h1000" stroke="black" stroke-opacity="0.12"/>
<text x="56" y="763.3" dy="4" text-anchor="end">5</text>
<path d="M64 696.7h1000" stroke="black" stroke-opacity="0.12"/>
<text x="56" y="696.7" dy="4" text-anchor="end">10</text>
<path d="M64 630h1000" stroke="black" stroke-opacity="0.12"/>
<text x="56" y="630" dy="4" text-anchor="end">15</text>
<path d="M64 830v5" stroke="#888"/>
<text x="64" y="850" text-anchor="middle">0:00</text>
<path d="M147.3 830v5" stroke="#888"/>
<text x="147.3" y="850" text-anchor="middle">0:02</text>
<path d="M230.7 830v5" stroke="#888"/>
<text x="230.7" y="850" text-anchor="middle">0:04</text>
<path d="M314 830v5" stroke="#888"/>
<text x="314" y="850" text-anchor="middle">0:06</text>
<path d="M397.3 830v5" stroke="#888"/>
<text x="397.3" y="850" text-anchor="middle">0:08</text>
<path d="M480.7 830v5" stroke="#888"/>
<text x="480.7" y="850" text-anchor="middle">0:10</text>
<path d="M564 830v5" stroke="#888"/>
<text x="564" y="850" text-anchor="middle">0:12</text>
<path d="M647.3 830v5" stroke="#888"/>
<text x="647.3" y="850" text-anchor="middle">0:14</text>
<path d="M730.7 830v5" stroke="#888"/>
<text x="730.7" y="850" text-anchor="middle">0:16</text>
<path d="M814 830v5" stroke="#888"/>
<text x="814" y="850" text-anchor="middle">0:18</text>
<path d="M897.3 830v5" stroke="#888"/>
<text x="897.3" y="850" text-anchor="middle">0:20</text>
<path d="M980.7 830v5" stroke="#888"/>
<text x="980.7" y="850" text-anchor="middle">0:22</text>
<path d="M1064 830v5" stroke="#888"/>
<text x="1064" y="850" text-anchor="middle">0:24</text>
<path d="M139,671.7 254.6,670 441.1,655h0" fill="none" stroke="#1f7a6b" stroke-width="2" stroke-linejoin="round" stroke-linecap="round"/>
<path d="M603.6,696.7 697.3,646.7 845.3,670 947.3,707.8h0" fill="none" stroke="#1f7a6b" stroke-width="2" stroke-linejoin="round" stroke-linecap="round"/>
<path d="M919 614h20" stroke="#1f7a6b" stroke-width="3"/>
<text x="945" y="618">fastest cue</text>
<path d="M64 670h1000" stroke="#c0392b" stroke-width="1.5" stroke-dasharray="8 4"/>
<path d="M754 614h20" stroke="#c0392b" stroke-width="1.5" stroke-dasharray="8 4"/>
<text x="780" y="618">limit of 12</text>
</svg>
