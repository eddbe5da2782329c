{
  "cloth": { "width_mm": 1500, "direction": "two_way" },
  "margin_mm": 3,
  "cell_mm": 5,
  "table": { "length_mm": 6000, "end_mm": 20, "max_plies": 8, "spread": "face_up" },
  "pieces": [
    {
      "name": "trouser back, left", "quantity": 20, "hand": "left_only", "grain": "lengthwise",
      "outline": [
        [0,0], [131,66], [261,110], [389,134], [515,138], [640,120], [1030,20], [1190,250],
        [900,300], [868,326], [842,365], [823,416], [810,480], [700,440], [562,392], [400,340],
        [212,282], [0,220]
      ]
    },
    {
      "name": "trouser back, right", "quantity": 20, "hand": "right_only", "grain": "lengthwise",
      "outline": [
        [0,480], [131,414], [261,370], [389,346], [515,342], [640,360], [1030,460], [1190,230],
        [900,180], [868,154], [842,115], [823,64], [810,0], [700,40], [562,88], [400,140],
        [212,198], [0,260]
      ]
    },
    {
      "name": "trouser front, left", "quantity": 20, "hand": "left_only", "grain": "lengthwise",
      "outline": [
        [0,0], [120,52], [240,86], [360,104], [480,106], [600,90], [930,30], [900,270], [790,280],
        [761,294], [741,324], [730,370], [620,350], [499,321], [355,285], [189,241], [0,190]
      ]
    },
    {
      "name": "trouser front, right", "quantity": 20, "hand": "right_only", "grain": "lengthwise",
      "outline": [
        [0,370], [120,318], [240,284], [360,266], [480,264], [600,280], [930,340], [900,100],
        [790,90], [761,76], [741,46], [730,0], [620,20], [499,49], [355,85], [189,129], [0,180]
      ]
    },
    {
      "name": "waistband", "quantity": 20, "hand": "either", "grain": "crosswise",
      "outline": [
        [0,120], [95,68], [190,30], [285,8], [380,0], [475,8], [570,30], [665,68], [760,120],
        [720,190], [635,144], [550,111], [465,92], [380,85], [295,92], [210,111], [125,144],
        [40,190]
      ]
    },
    {
      "name": "thigh pocket", "quantity": 40, "hand": "either", "grain": "free",
      "outline": [
        [0,0], [200,0], [200,90], [190,130], [144,164], [98,175], [49,164], [0,130]
      ]
    },
    {
      "name": "shirt back", "quantity": 20, "hand": "either", "grain": "lengthwise",
      "outline": [
        [0,0], [470,10], [480,20], [502,49], [550,68], [622,74], [720,70], [770,200], [765,205],
        [748,248], [742,290], [748,332], [765,375], [770,380], [720,510], [622,506], [550,512],
        [502,531], [480,560], [470,570], [0,580]
      ]
    },
    {
      "name": "wrap front", "quantity": 20, "hand": "right_only", "grain": "lengthwise",
      "outline": [
        [0,0], [420,10], [430,20], [452,49], [498,68], [567,74], [660,70], [710,200], [700,205],
        [656,222], [622,249], [601,285], [590,330], [380,480], [0,500]
      ]
    },
    {
      "name": "opening front", "quantity": 20, "hand": "left_only", "grain": "lengthwise",
      "outline": [
        [0,208], [420,198], [430,188], [452,159], [498,140], [567,134], [660,138], [710,18],
        [640,8], [521,0], [425,8], [351,30], [300,68], [0,78]
      ]
    },
    {
      "name": "closed sleeve", "quantity": 20, "hand": "right_only", "grain": "lengthwise",
      "outline": [
        [0,100], [450,0], [470,40], [529,85], [571,130], [597,175], [605,220], [597,265], [571,310],
        [529,355], [470,400], [450,440], [0,340]
      ]
    },
    {
      "name": "opening sleeve, front", "quantity": 20, "hand": "left_only", "grain": "lengthwise",
      "outline": [
        [0,60], [450,0], [470,40], [511,71], [545,107], [573,149], [595,197], [610,250], [0,250]
      ]
    },
    {
      "name": "opening sleeve, back", "quantity": 20, "hand": "left_only", "grain": "lengthwise",
      "outline": [
        [0,190], [450,250], [470,210], [511,179], [545,143], [573,101], [595,53], [610,0], [0,0]
      ]
    },
    {
      "name": "collar", "quantity": 40, "hand": "either", "grain": "lengthwise",
      "outline": [
        [0,50], [73,22], [147,6], [220,0], [293,6], [367,22], [440,50], [420,120], [353,95],
        [287,80], [220,75], [153,80], [87,95], [20,120]
      ]
    }
  ]
}
