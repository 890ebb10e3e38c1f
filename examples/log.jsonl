{"type":"booking","trip":"a1","rider":"ann","from":"home","to":"clinic","opens":"2026-03-02T09:00:00Z","closes":"2026-03-02T09:30:00Z"}
{"type":"visit","trip":"a1","arrived":"2026-03-02T09:10:00Z","left":"2026-03-02T09:15:00Z","boarded":false}
{"type":"booking","trip":"a2","rider":"ann","from":"clinic","to":"home","opens":"2026-03-02T13:00:00Z","closes":"2026-03-02T13:30:00Z"}
{"type":"visit","trip":"a2","arrived":"2026-03-02T13:10:00Z","left":"2026-03-02T13:15:00Z","boarded":false}
{"type":"booking","trip":"a3","rider":"ann","from":"home","to":"clinic","opens":"2026-03-09T09:00:00Z","closes":"2026-03-09T09:30:00Z"}
{"type":"visit","trip":"a3","arrived":"2026-03-09T09:50:00Z","left":"2026-03-09T09:55:00Z","boarded":false}
{"type":"booking","trip":"a4","rider":"ann","from":"home","to":"market","opens":"2026-03-12T10:00:00Z","closes":"2026-03-12T10:30:00Z"}
{"type":"cancellation","trip":"a4","at":"2026-03-12T09:40:00Z","by":"rider"}
{"type":"booking","trip":"a5","rider":"ann","from":"home","to":"clinic","opens":"2026-03-16T09:00:00Z","closes":"2026-03-16T09:30:00Z"}
{"type":"visit","trip":"a5","arrived":"2026-03-16T09:10:00Z","left":"2026-03-16T09:15:00Z","boarded":false}
{"type":"excuse","trip":"a5","at":"2026-03-17T11:00:00Z","reason":"in hospital"}
{"type":"booking","trip":"a6","rider":"ann","from":"home","to":"market","opens":"2026-03-19T10:00:00Z","closes":"2026-03-19T10:30:00Z"}
{"type":"visit","trip":"a6","arrived":"2026-03-19T10:05:00Z","left":"2026-03-19T10:08:00Z","boarded":true}
{"type":"booking","trip":"a7","rider":"ann","from":"home","to":"clinic","opens":"2026-03-23T09:00:00Z","closes":"2026-03-23T09:30:00Z"}
{"type":"visit","trip":"a7","arrived":"2026-03-23T09:10:00Z","left":"2026-03-23T09:15:00Z","boarded":false}
{"type":"booking","trip":"b1","rider":"ben","from":"home","to":"work","opens":"2026-02-02T08:00:00Z","closes":"2026-02-02T08:30:00Z"}
{"type":"visit","trip":"b1","arrived":"2026-02-02T08:10:00Z","left":"2026-02-02T08:15:00Z","boarded":false}
{"type":"booking","trip":"b2","rider":"ben","from":"home","to":"work","opens":"2026-02-04T08:00:00Z","closes":"2026-02-04T08:30:00Z"}
{"type":"visit","trip":"b2","arrived":"2026-02-04T08:10:00Z","left":"2026-02-04T08:15:00Z","boarded":false}
{"type":"booking","trip":"b3","rider":"ben","from":"home","to":"work","opens":"2026-02-06T08:00:00Z","closes":"2026-02-06T08:30:00Z"}
{"type":"visit","trip":"b3","arrived":"2026-02-06T08:10:00Z","left":"2026-02-06T08:15:00Z","boarded":false}
{"type":"letter","letter":"L1","rider":"ben","as_of":"2026-02-09T12:00:00Z","given":"2026-02-11T12:00:00Z","trips":["b1","b2","b3"]}
{"type":"booking","trip":"b4","rider":"ben","from":"home","to":"work","opens":"2026-03-03T08:00:00Z","closes":"2026-03-03T08:30:00Z"}
{"type":"visit","trip":"b4","arrived":"2026-03-03T08:10:00Z","left":"2026-03-03T08:15:00Z","boarded":false}
{"type":"booking","trip":"b5","rider":"ben","from":"home","to":"work","opens":"2026-03-05T08:00:00Z","closes":"2026-03-05T08:30:00Z"}
{"type":"visit","trip":"b5","arrived":"2026-03-05T08:10:00Z","left":"2026-03-05T08:15:00Z","boarded":false}
{"type":"booking","trip":"b6","rider":"ben","from":"home","to":"work","opens":"2026-03-10T08:00:00Z","closes":"2026-03-10T08:30:00Z"}
{"type":"visit","trip":"b6","arrived":"2026-03-10T08:10:00Z","left":"2026-03-10T08:15:00Z","boarded":false}
{"type":"letter","letter":"L2","rider":"ben","as_of":"2026-03-11T12:00:00Z","given":"2026-03-13T12:00:00Z","trips":["b4","b5","b6"],"suspension_days":7}
{"type":"appeal","appeal":"A1","letter":"L2","at":"2026-03-20T15:00:00Z"}
{"type":"decision","appeal":"A1","at":"2026-04-07T12:00:00Z","granted":false}
{"type":"booking","trip":"c1","rider":"cy","from":"home","to":"library","opens":"2026-03-04T09:00:00Z","closes":"2026-03-04T09:30:00Z"}
{"type":"visit","trip":"c1","arrived":"2026-03-04T09:10:00Z","left":"2026-03-04T09:12:00Z","boarded":false}
{"type":"booking","trip":"c2","rider":"cy","from":"library","to":"home","opens":"2026-03-04T14:00:00Z","closes":"2026-03-04T14:30:00Z"}
{"type":"visit","trip":"c2","arrived":"2026-03-04T14:10:00Z","left":"2026-03-04T14:15:00Z","boarded":false}
{"type":"booking","trip":"c3","rider":"cy","from":"home","to":"library","opens":"2026-03-11T09:00:00Z","closes":"2026-03-11T09:30:00Z"}
{"type":"visit","trip":"c3","arrived":"2026-03-11T08:45:00Z","left":"2026-03-11T08:55:00Z","boarded":false}
{"type":"booking","trip":"c4","rider":"cy","from":"home","to":"library","opens":"2026-03-18T09:00:00Z","closes":"2026-03-18T09:30:00Z"}
{"type":"booking","trip":"c5","rider":"cy","from":"home","to":"library","opens":"2026-03-25T09:00:00Z","closes":"2026-03-25T09:30:00Z"}
{"type":"visit","trip":"c5","arrived":"2026-03-25T09:10:00Z","left":"2026-03-25T09:15:00Z","boarded":false}
